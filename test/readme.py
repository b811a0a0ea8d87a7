#!/usr/bin/env python3
"""Runs README.md's example against the built server, and compares what it prints."""
import os
import re
import shutil
import subprocess
from pathlib import Path

from helpers import PORT, start


def main():
    if not (shutil.which("curl") and shutil.which("jq")):
        Path(os.environ["SKIP_FILE"]).write_text("the example needs curl and jq")
        return

    readme = (Path(__file__).resolve().parent.parent / "README.md").read_text(encoding="utf-8")
    example, expected = re.search("```sh\n(.*?)```.*?```text\n(.*?)```", readme, re.DOTALL).groups()
    server = start(admin_password=re.search("ADMIN_PASSWORD='(.*?)'", readme)[1])
    try:
        printed = subprocess.check_output(["sh", "-c", example.replace(":8080", f":{PORT}")], text=True)
        assert printed == expected, printed
    finally:
        server.kill()


main()
