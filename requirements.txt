# The Python code needs no packages.
# files: legacy/benchcert.py
