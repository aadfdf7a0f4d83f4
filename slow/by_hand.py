"""Sets up a script in slow/ as `stet test --scripts` does one in test/, so import this first.

Run the script from the project's top, after `stet build`, with an empty database in DATABASE_URL.
"""
import os
import sys

sys.path.append("test")
os.environ.update(PROGRAM="tmp/main", PORT="8089", URL="http://127.0.0.1:8089")
