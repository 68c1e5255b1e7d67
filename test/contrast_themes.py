#!/usr/bin/env python3
"""With a dark or a light contrast theme, all text can be read, and what's picked out stands out.

It's a script because a page test can't force colors or read a screenshot.
"""
import functools
import http.server
import json
import os
import shutil
import statistics
import subprocess
import sys
import tempfile
import threading
import time


class Chromium:
    """One tab, driven over the DevTools pipe."""

    def __init__(self, profile):
        names = [os.environ.get("CHROME_PATH"), os.environ.get("CHROME"), "chromium", "google-chrome"]
        program = next(filter(None, map(shutil.which, filter(None, names))))
        flags = ["--headless", "--remote-debugging-pipe", "--hide-scrollbars", f"--user-data-dir={profile}"]
        if os.geteuid() == 0:
            flags.append("--no-sandbox")
        self.process = subprocess.Popen(
            ["sh", "-c", 'exec "$@" 3<&0 4>&1 >/dev/null 2>&1', "sh", program, *flags],
            stdin=subprocess.PIPE,
            stdout=subprocess.PIPE,
        )
        self.unread, self.last_id, self.session = b"", 0, {}
        target = self.call("Target.createTarget", url="about:blank")
        self.session = self.call("Target.attachToTarget", flatten=True, **target)

    def call(self, method, **params):
        self.last_id += 1
        request = {"id": self.last_id, "method": method, "params": params, **self.session}
        self.process.stdin.write(json.dumps(request).encode() + b"\0")
        self.process.stdin.flush()
        while True:
            while b"\0" not in self.unread:
                self.unread += self.process.stdout.read1() or sys.exit("Chromium stopped")
            message, self.unread = self.unread.split(b"\0", 1)
            reply = json.loads(message)
            if reply.get("id") == self.last_id:
                assert "result" in reply, reply
                return reply["result"]

    def run(self, code):
        reply = self.call("Runtime.evaluate", expression=code, awaitPromise=True, returnByValue=True)
        assert "exceptionDetails" not in reply, reply
        return reply["result"].get("value")

    def wait_for(self, selector):
        deadline = time.monotonic() + 30
        while not self.run(f"!!document.querySelector({json.dumps(selector)})"):
            assert time.monotonic() < deadline, f"nothing matches {selector}"
            time.sleep(0.05)

    def click(self, selector):
        self.wait_for(selector)
        self.run(f"document.querySelector({json.dumps(selector)}).click()")

    def close(self):
        self.process.stdin.close()  # Chromium quits when its pipe closes.
        self.process.wait()


def wall(title, material, mm, k, outside=("wind", 50)):
    assembly = {
        "shape": "flat",
        "inner": {"medium": "still_air", "celsius": 14, "h": 8},
        "layers": [{"stet_version": 2, "material": material, "mm": mm, "k": k}],
        "outer": {"medium": outside[0], "celsius": -12, "h": outside[1]},
    }
    return {"title": title, "kind": "wall", "assembly": assembly}


# There are twins of each kind. With all under the layers, there's a diagnosis and wrong cards' lines too.
CARDS = [
    wall("Mountain hut wall", "concrete", 100, 1.4),
    wall("Mountain hut wall", "pine", 100, 0.12),
    wall("Barn wall", "granite", 100, 2.8),
    wall("Barn wall", "granite", 600, 2.8),
    wall("Door", "steel", 40, 45),
    wall("Door", "steel", 40, 45, outside=("still_air", 5)),
]
# With no version, it's a save from before there was a finish, so the note that says so is read too.
SESSION = {"hand": {"placements": [{"card": card, "pile": "layers"} for card in CARDS]}, "ranking": []}
PICKED_OUT = [
    *["concrete (k = 1.4)", "pine (k = 0.12)", "Concrete", "k = 1.4", "Pine", "k = 0.12"],
    *["100 mm of granite", "600 mm of granite", "100 mm", "600 mm"],
    *["strong wind outside (h = 50)", "still air outside (h = 5)", "Strong wind", "h = 50", "Still air", "h = 5"],
]

# Gives each run of text, with the commonest color in its box and all the colors in its middle. The
# edges are left out there, so that a border isn't taken for the letters.
READ_TEXT = """async (png, root) => {
  const image = await createImageBitmap(new Blob([Uint8Array.from(atob(png), c => c.charCodeAt(0))]));
  const canvas = new OffscreenCanvas(image.width, image.height).getContext("2d", { willReadFrequently: true });
  canvas.drawImage(image, 0, 0);
  const colorsIn = (x, y, width, height) => {
    const pixels = canvas.getImageData(...[x, y, width, height].map(n => Math.ceil(n * devicePixelRatio))).data;
    const counts = new Map();
    for (let at = 0; at < pixels.length; at += 4) {
      const color = pixels[at] << 16 | pixels[at + 1] << 8 | pixels[at + 2];
      counts.set(color, (counts.get(color) ?? 0) + 1);
    }
    return [...counts].sort((a, b) => b[1] - a[1]).map(([color]) => color);
  };

  const runs = [], walker = document.createTreeWalker(document.querySelector(root), NodeFilter.SHOW_TEXT);
  while (walker.nextNode()) {
    const node = walker.currentNode, parent = node.parentElement, range = new Range();
    const isShown = parent.checkVisibility({ visibilityProperty: true, opacityProperty: true });
    if (!/\\w/.test(node.data) || !isShown || parent.closest(".sr-only, [disabled]")) continue;
    range.selectNode(node);
    const { x, y, width, height } = [...range.getClientRects()].sort((a, b) => b.width - a.width)[0];
    const colors = colorsIn(x + width * 0.1, y + height * 0.25, width * 0.8, height * 0.5);
    runs.push({ text: node.data, colors, behind: colorsIn(x, y, width, height)[0], is_picked: !!parent.closest("mark") });
  }
  return runs;
}"""


def luminance(color):
    channels = [(color >> shift & 255) / 255 for shift in (16, 8, 0)]
    red, green, blue = (c / 12.92 if c <= 0.04045 else ((c + 0.055) / 1.055) ** 2.4 for c in channels)
    return 0.2126 * red + 0.7152 * green + 0.0722 * blue


def contrast(colors):
    return (max(map(luminance, colors)) + 0.05) / (min(map(luminance, colors)) + 0.05)


def read_text(tab, root):
    tab.wait_for(root)
    tab.run("Promise.allSettled(document.getAnimations().map(it => it.finished))")
    png = tab.call("Page.captureScreenshot")["data"]
    return tab.run(f"({READ_TEXT})({json.dumps(png)}, {json.dumps(root)})")


def faults_with(tab, url, scheme):
    media = {"forced-colors": "active", "prefers-color-scheme": scheme, "prefers-reduced-motion": "reduce"}
    tab.call("Emulation.setEmulatedMedia", features=[{"name": name, "value": media[name]} for name in media])
    tab.call("Page.navigate", url=f"{url}/icon.svg")
    tab.run(f"localStorage.setItem('session', {json.dumps(json.dumps(SESSION))})")
    tab.call("Page.navigate", url=url)
    runs = read_text(tab, ".page:has(.board)")
    tab.click(".hand-in button")
    runs += read_text(tab, ".page:has(.review)")
    assert tab.run("[...document.querySelectorAll('mark')].map(it => it.textContent)") == PICKED_OUT
    for button in ["#card-1 .open", "[aria-label=Formulas]", "[aria-label=Progress]"]:
        tab.call("Page.navigate", url=url)
        tab.click(button)
        runs += read_text(tab, "dialog[open]")

    plain = statistics.mode(run["behind"] for run in runs)
    for run in runs:
        if contrast(run["colors"]) < 4.5:
            yield f"{scheme}: {run['text']!r} can't be read"
        if run["is_picked"] and run["behind"] == plain:
            yield f"{scheme}: {run['text']!r} isn't picked out"


class QuietHandler(http.server.SimpleHTTPRequestHandler):
    def log_message(self, *_):
        pass


def main():
    handler = functools.partial(QuietHandler, directory=os.environ["SITE"])
    server = http.server.ThreadingHTTPServer(("127.0.0.1", 0), handler)
    threading.Thread(target=server.serve_forever, daemon=True).start()
    url = f"http://127.0.0.1:{server.server_port}"
    with tempfile.TemporaryDirectory(ignore_cleanup_errors=True) as profile:
        tab = Chromium(profile)
        try:
            # It's tall enough to show any screen whole.
            tab.call("Emulation.setDeviceMetricsOverride", width=1280, height=3200, deviceScaleFactor=2, mobile=False)
            faults = [fault for scheme in ("dark", "light") for fault in faults_with(tab, url, scheme)]
        finally:
            tab.close()
    sys.exit("\n".join(faults) or 0)


if __name__ == "__main__":
    main()
