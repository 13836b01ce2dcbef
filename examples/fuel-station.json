{
  "screen": {"width": 52, "height": 19},
  "controls": [
    {"name": "Petrol", "rect": {"column": 1, "row": 0, "width": 12, "height": 3}, "group": "Fuel"},
    {"name": "Diesel", "rect": {"column": 1, "row": 5, "width": 12, "height": 3}, "group": "Fuel"},
    {"name": "Car wash", "rect": {"column": 1, "row": 10, "width": 12, "height": 3}},
    {"name": "10", "rect": {"column": 20, "row": 0, "width": 7, "height": 3}, "group": "Amounts"},
    {"name": "20", "rect": {"column": 31, "row": 0, "width": 7, "height": 3}, "group": "Amounts"},
    {"name": "50", "rect": {"column": 42, "row": 0, "width": 7, "height": 3}, "group": "Amounts"},
    {"name": "Card", "rect": {"column": 20, "row": 5, "width": 12, "height": 3}, "group": "Payment"},
    {"name": "Cash", "rect": {"column": 37, "row": 5, "width": 12, "height": 3}, "group": "Payment"},
    {"name": "Start pump", "rect": {"column": 20, "row": 10, "width": 18, "height": 3}},
    {"name": "Receipt", "rect": {"column": 39, "row": 14, "width": 12, "height": 3}},
    {"name": "Help", "rect": {"column": 1, "row": 16, "width": 12, "height": 3}},
    {"name": "Cancel", "rect": {"column": 20, "row": 16, "width": 12, "height": 3}, "overrides": [{"arrow": "right"}]}
  ],
  "situations": [
    {"name": "Normal", "start": "Petrol"},
    {"name": "Out of paper", "start": "Petrol", "disabled": {"controls": ["Receipt"]}},
    {"name": "Night", "start": "Petrol", "hidden": {"controls": ["Cash", "Car wash"]}},
    {"name": "Prepaid", "start": "Petrol", "hidden": {"groups": ["Amounts", "Payment"]}}
  ]
}
