expect listed([]) == "" and listed(["A"]) == "A"
expect listed(["A", "B"], conjunction: "or", separator: :semicolons) == "A or B"
expect listed(["A, Inc", "B", "C"]) == "A, Inc, B and C"
