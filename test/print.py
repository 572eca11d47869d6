#!/usr/bin/env python3
"""Prints the built page to a PDF with Chromium's own Print command, from the screen it opens on.

A page test waits for the page to settle after `beforeprint`. A real browser doesn't, so only this
shows that the exhibit is drawn in time, and has a name that was still being typed.
"""
import functools
import http.server
import os
import re
import shutil
import subprocess
import sys
import tempfile
import threading
import zlib

chromium = os.environ.get("CHROME_PATH") or os.environ.get("CHROME") or shutil.which("chromium")
if not chromium:
    with open(os.environ["SKIP_FILE"], "w") as reason:
        reason.write("Chromium isn't installed")
    sys.exit(0)

# This page saves an empty scene with Plain copy on, and then goes to the real one.
CHOOSE_PLAIN = b"""<script>
localStorage.setItem("scene", '{"things":[],"measurements":[],"is_plain_copy":true}');
location.replace("/");
</script>"""

# This script is added to the page. It starts to rename a witness, and leaves the focus in the field.
TYPE_A_NAME = b"""
const pause = () => new Promise(resume => setTimeout(resume, 500));
await pause();
[...document.querySelectorAll("[role=tab]")].find(tab => tab.textContent == "Objects").click();
await pause();
document.querySelector("[aria-label='Select Ms. Okafor']").click();
await pause();
document.querySelector(".details input").select();
document.execCommand("insertText", false, "Ms. Diaz");
"""

with open(f"{os.environ['SITE']}/index.html", "rb") as index:
    EXTRAS = {
        "/plain": ("text/html", CHOOSE_PLAIN),
        "/?typing": ("text/html", index.read() + b'<script type="module" src="/typing.js"></script>'),
        "/typing.js": ("text/javascript", TYPE_A_NAME),
    }


class Files(http.server.SimpleHTTPRequestHandler):
    def do_GET(self):
        if self.path not in EXTRAS:
            return super().do_GET()
        kind, body = EXTRAS[self.path]
        self.send_response(200)
        self.send_header("Content-Type", kind)
        self.end_headers()
        self.wfile.write(body)


files = functools.partial(Files, directory=os.environ["SITE"])
server = http.server.ThreadingHTTPServer(("127.0.0.1", 0), files)
threading.Thread(target=server.serve_forever, daemon=True).start()


def printed(path):
    with tempfile.TemporaryDirectory(ignore_cleanup_errors=True) as folder:
        flags = [
            "--headless",
            f"--user-data-dir={folder}/profile",
            "--virtual-time-budget=5000",
            "--generate-pdf-document-outline",
            f"--print-to-pdf={folder}/sheet.pdf",
        ]
        # Chromium runs as it does for the page's other tests.
        if os.environ.get("STET_NO_BROWSER_SANDBOX"):
            flags.append("--no-sandbox")
        subprocess.run([chromium, *flags, f"http://127.0.0.1:{server.server_port}{path}"], check=True, timeout=90)
        with open(f"{folder}/sheet.pdf", "rb") as sheet:
            return sheet.read()


def headings_in(pdf):
    # A PDF's first title is the document's own. The rest are its outline: the headings that were printed.
    return [title.decode() for title in re.findall(rb"/Title \((.*?)\)", pdf)[1:]]


def text_in(pdf):
    """All its glyphs, as each of its fonts would read them."""
    streams = [zlib.decompress(it) for it in re.findall(rb"/FlateDecode[^>]*>> stream\n(.*?)\nendstream", pdf, re.S)]
    runs = [run for stream in streams for run in re.findall(rb"<([0-9A-F]+)> Tj", stream)]
    glyphs = [int(glyph, 16) for glyph in re.findall(rb"....", b"".join(runs))]
    text = ""
    for font in (stream.split(b"endcodespacerange")[1] for stream in streams if b"begincmap" in stream):
        letters = {}
        for first, last, letter in re.findall(rb"(?m)^<(\w{4})> (?:<(\w{4})> )?<(\w{4})>$", font):
            for offset in range(int(last or first, 16) - int(first, 16) + 1):
                letters[int(first, 16) + offset] = chr(int(letter, 16) + offset)
        text += "".join(letters.get(glyph, "?") for glyph in glyphs)
    return text


for path, expected in [
    ("/", ["Fifth and Alder", "Lines of sight", "Measurements", "Positions"]),
    ("/plain", ["Measurements", "Scene diagram"]),
]:
    headings = headings_in(printed(path))
    if sorted(headings) != expected:
        sys.exit(f"the headings printed from {path} are {headings}, and should be {expected}")

for path, name, other in [("/", "Okafor", "Diaz"), ("/?typing", "Diaz", "Okafor")]:
    text = text_in(printed(path))
    if name not in text or other in text:
        sys.exit(f"what's printed from {path} should have {name}, and no {other}")
