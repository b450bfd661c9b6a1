expect listed(["a", "b", "c"]) == "a, b and c" and listed(["a"]) == "a"
expect listed(["a", "b", "c"], "; ", "; and ") == "a; b; and c"
