# Kiosk Arrow Key Paths

Place the buttons of a kiosk screen, and see where each arrow key will move the highlight.
