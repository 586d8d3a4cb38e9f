# src/periods.py needs only Python's standard library.
