# files: legacy/order_terminal.py
