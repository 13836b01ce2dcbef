{
  "screen": {"width": 52, "height": 19},
  "controls": [
    {"name": "Petrol", "rect": {"column": 1, "row": 0, "width": 10, "height": 3}, "group": "Fuel"},
    {"name": "Diesel", "rect": {"column": 1, "row": 5, "width": 10, "height": 3}, "group": "Fuel"},
    {"name": "10", "rect": {"column": 24, "row": 0, "width": 6, "height": 3}, "group": "Amounts"},
    {"name": "20", "rect": {"column": 34, "row": 0, "width": 6, "height": 3}, "group": "Amounts", "overrides": [{"arrow": "down", "to": "Cash"}]},
    {"name": "50", "rect": {"column": 44, "row": 0, "width": 6, "height": 3}, "group": "Amounts"},
    {"name": "Card", "rect": {"column": 24, "row": 5, "width": 11, "height": 3}, "group": "Payment"},
    {"name": "Cash", "rect": {"column": 39, "row": 5, "width": 11, "height": 3}, "group": "Payment"},
    {"name": "Receipt", "rect": {"column": 13, "row": 10, "width": 9, "height": 3}},
    {"name": "Help", "rect": {"column": 1, "row": 15, "width": 10, "height": 3}},
    {"name": "Start pump", "rect": {"column": 24, "row": 15, "width": 12, "height": 3}},
    {"name": "Cancel", "rect": {"column": 40, "row": 15, "width": 10, "height": 3}}
  ],
  "situations": [
    {"name": "Normal", "start": "Petrol"},
    {"name": "Out of paper", "start": "Petrol", "disabled": {"controls": ["Receipt"]}},
    {"name": "Night", "start": "Petrol", "hidden": {"controls": ["Cash"]}},
    {"name": "Prepaid", "start": "Petrol", "hidden": {"groups": ["Amounts", "Payment"]}}
  ],
  "unmirrored_groups": ["Amounts"]
}
