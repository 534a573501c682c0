# The old module needs only Python's standard library.
# files: legacy/frost_model.py
