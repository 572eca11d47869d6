#!/usr/bin/env python3
"""Prints the built page to a PDF with Chromium's own Print command, from the screen it opens on.

A page test waits for the page to settle after `beforeprint`. A real browser doesn't, so only this
shows that the exhibit is drawn in time.
"""
import functools
import http.server
import os
import re
import shutil
import subprocess
import sys
import tempfile
import threading

chromium = os.environ.get("CHROME_PATH") or os.environ.get("CHROME") or shutil.which("chromium")
if not chromium:
    with open(os.environ["SKIP_FILE"], "w") as reason:
        reason.write("Chromium isn't installed")
    sys.exit(0)

# This page saves an empty scene with Plain copy on, and then goes to the real one.
CHOOSE_PLAIN = b"""<script>
localStorage.setItem("scene", '{"things":[],"measurements":[],"is_plain_copy":true}');
location.replace("/");
</script>"""


class Files(http.server.SimpleHTTPRequestHandler):
    def do_GET(self):
        if self.path != "/plain":
            return super().do_GET()
        self.send_response(200)
        self.send_header("Content-Type", "text/html")
        self.end_headers()
        self.wfile.write(CHOOSE_PLAIN)


files = functools.partial(Files, directory=os.environ["SITE"])
server = http.server.ThreadingHTTPServer(("127.0.0.1", 0), files)
threading.Thread(target=server.serve_forever, daemon=True).start()


def printed_headings(path):
    with tempfile.TemporaryDirectory(ignore_cleanup_errors=True) as folder:
        flags = [
            "--headless",
            f"--user-data-dir={folder}/profile",
            "--virtual-time-budget=5000",
            "--generate-pdf-document-outline",
            f"--print-to-pdf={folder}/sheet.pdf",
        ]
        # Chromium runs as it does for the page's other tests.
        if os.environ.get("STET_NO_BROWSER_SANDBOX"):
            flags.append("--no-sandbox")
        subprocess.run([chromium, *flags, f"http://127.0.0.1:{server.server_port}{path}"], check=True, timeout=90)
        with open(f"{folder}/sheet.pdf", "rb") as sheet:
            pdf = sheet.read()

    # A PDF's first title is the document's own. The rest are its outline: the headings that were printed.
    return [title.decode() for title in re.findall(rb"/Title \((.*?)\)", pdf)[1:]]


for path, expected in [
    ("/", ["Fifth and Alder", "Lines of sight", "Measurements", "Positions"]),
    ("/plain", ["Measurements", "Scene diagram"]),
]:
    headings = printed_headings(path)
    if sorted(headings) != expected:
        sys.exit(f"the headings printed from {path} are {headings}, and should be {expected}")
