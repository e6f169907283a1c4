{
  "start": "2027-01-04",
  "periods": [
    {"design": 5, "building": 18, "testing": 9},
    {"design": 5, "building": 18, "testing": 8},
    {"design": 4, "building": 14, "testing": 7},
    {"design": 5, "building": 18, "testing": 9}
  ],
  "items": [
    {"id": 1, "title": "Faster checkout", "estimate": {"design": 2, "building": 8, "testing": 3}, "promise": {"by": "2027-01-17", "to": "Northwind"}},
    {"id": 2, "title": "Saved payment cards", "estimate": {"design": 2, "building": 7, "testing": 4}, "needs": [1]},
    {"id": 3, "title": "Fix rounding on invoices", "estimate": {"design": 0, "building": 2, "testing": 1.5}},
    {"id": 4, "title": "Product search", "estimate": {"design": 3, "building": 10, "testing": 4}, "promise": {"by": "2027-01-31", "to": "Fabrikam"}},
    {"id": 5, "title": "Gift cards", "estimate": {"design": 2, "building": 8, "testing": 4}, "needs": [2], "promise": {"by": "2027-02-14", "to": "Northwind"}},
    {"id": 6, "title": "Order history", "estimate": {"design": 1, "building": 5, "testing": 2}},
    {"id": 7, "title": "Roles and permissions", "estimate": {"design": 1, "building": 6, "testing": 3}},
    {"id": 8, "title": "Audit log", "estimate": {"design": 0, "building": 4, "testing": 2}, "needs": [7]},
    {"id": 9, "title": "Bulk export", "estimate": {"design": 1, "building": 5, "testing": 2}, "needs": [8]},
    {"id": 10, "title": "Dark theme", "estimate": {"design": 4, "building": 3, "testing": 1}},
    {"id": 11, "title": "Rewrite the mobile app", "estimate": {"design": 12, "building": 60, "testing": 20}},
    {"id": 12, "title": "Push notifications", "estimate": {"design": 1, "building": 4, "testing": 2}, "needs": [11]}
  ]
}
