#!/usr/bin/env python3
"""Restarts Chromium's graphics under the built page, which a page test can't do. The sky then has
to look as it does after the same steps with no restart."""
import functools
import http.server
import json
import os
import shutil
import signal
import subprocess
import sys
import tempfile
import threading
import time

# With these, canvases live in the graphics process even on a machine that has no GPU.
FLAGS = """--headless --no-sandbox --remote-debugging-pipe --enable-gpu --use-angle=swiftshader
  --enable-unsafe-swiftshader --ignore-gpu-blocklist --enable-gpu-rasterization
  --disable-gpu-process-crash-limit --disable-background-networking""".split()

# Chromium shades the sparks' edges differently from run to run, by up to 13 in 255.
NOISE = 24

# This runs before the page does.
HELPERS = """
  const find = selector => document.querySelector(selector);
  const button = label => [...document.querySelectorAll("button")]
    .find(it => (it.ariaLabel ?? it.textContent) == label);
  const frame = () => new Promise(requestAnimationFrame);
  const pixels = () => {
    const pen = new OffscreenCanvas(300, 200).getContext("2d", { willReadFrequently: true });
    pen.drawImage(find("#sky"), 0, 0, 300, 200);
    return `[${pen.getImageData(0, 0, 300, 200).data}]`;
  };

  let restores = 0;
  addEventListener("contextrestored", () => restores++, true);

  // Each canvas that has been drawn on or from, including those that aren't shown.
  const canvases = new Set();
  const drawImage = CanvasRenderingContext2D.prototype.drawImage;
  CanvasRenderingContext2D.prototype.drawImage = function (image, ...place) {
    canvases.add(this.canvas).add(image);
    drawImage.call(this, image, ...place);
  };
"""


class Tab:
    def __init__(self, process, site):
        self.process, self.site = process, site
        self.calls, self.unread, self.target, self.session = 0, b"", None, None

    def call(self, method, **params):
        self.calls += 1
        request = {"id": self.calls, "method": method, "params": params}
        if not method.startswith(("Browser.", "Target.")):
            request["sessionId"] = self.session
        self.process.stdin.write(json.dumps(request).encode() + b"\0")
        self.process.stdin.flush()
        while True:
            while b"\0" not in self.unread:
                self.unread += self.process.stdout.read1() or sys.exit("Chromium has gone")
            message, self.unread = self.unread.split(b"\0", 1)
            reply = json.loads(message)
            if reply.get("id") == self.calls:
                return reply["result"] if "result" in reply else sys.exit(f"{method}: {reply}")

    def run(self, code):
        reply = self.call("Runtime.evaluate", expression=code, awaitPromise=True)
        assert "exceptionDetails" not in reply, reply
        return reply["result"].get("value")

    def until(self, condition):
        deadline = time.monotonic() + 60
        while not self.run(f"!!({condition})"):
            assert time.monotonic() < deadline, f"waited in vain for {condition}"
            time.sleep(0.05)

    def open(self, fragment=""):
        if self.target:
            self.call("Target.closeTarget", **self.target)
        self.target = self.call("Target.createTarget", url="about:blank")
        self.session = self.call("Target.attachToTarget", flatten=True, **self.target)["sessionId"]
        self.call("Page.enable")
        self.call("Page.addScriptToEvaluateOnNewDocument", source=HELPERS)
        self.call("Emulation.setDeviceMetricsOverride",
                  width=900, height=600, deviceScaleFactor=1, mobile=False)
        self.call("Page.navigate", url=self.site + fragment)
        self.until("document.querySelector('#sky')?.width == 900")

    def click(self, label):
        self.until(f"button('{label}')")
        self.run(f"button('{label}').click()")

    def pixels(self):
        return json.loads(self.run("frame().then(frame).then(frame).then(pixels)"))

    def restart_graphics(self):
        self.pixels()
        restores = self.run("restores")
        self.call("Browser.crashGpuProcess")
        self.until(f"restores > {restores}")

    # The countdown is skipped up to its last moments, since painting in software is slow.
    def play_through_zero(self):
        self.until("find('.timeline input')")
        self.run("""find('.timeline input').value = -20;
          find('.timeline input').dispatchEvent(new Event('input', { bubbles: true }))""")
        self.click("Play")
        self.until("find('.clock').textContent.startsWith('+')")
        self.click("Go to zero")


def sender(tab, upset):
    tab.open()
    upset()
    drawing = tab.pixels()
    tab.click("Launch")
    tab.play_through_zero()
    return [drawing, tab.pixels()]


def with_the_plan_open(tab, upset):
    tab.open()
    tab.click("Firing plan")
    upset()
    return [tab.pixels()]


def open_a_link(tab):
    tab.open()
    tab.click("Send")
    tab.until("find('#link')?.value")
    tab.open(tab.run("new URL(find('#link').value).hash"))


def friend_before_the_fuse(tab, upset):
    open_a_link(tab)
    upset()
    invitation = tab.pixels()
    tab.click("Light the fuse")
    tab.play_through_zero()
    return [invitation, tab.pixels()]


def friend_during_the_countdown_and_at_zero(tab, upset):
    open_a_link(tab)
    tab.click("Light the fuse")
    upset()
    tab.play_through_zero()
    played = tab.pixels()
    upset()
    return [played, tab.pixels()]


# A browser may also take canvases one at a time, and give them back in any order.
def each_canvas_alone(tab):
    tab.open()
    expected, seen = tab.pixels(), []
    for index in range(tab.run("canvases.size")):
        tab.open()
        tab.pixels()
        tab.run(f"""const lost = [...canvases][{index}];
          lost.getContext('2d').reset();
          lost.dispatchEvent(new Event('contextrestored'))""")
        seen.append(tab.pixels())
    return report("each_canvas_alone", [expected] * len(seen), seen)


def report(name, expected, seen):
    difference = max(abs(a - b) for pair in zip(expected, seen) for a, b in zip(*pair, strict=True))
    is_same = difference <= NOISE
    print(f"{name}: {'ok' if is_same else 'FAILED'}, with a difference of {difference}", flush=True)
    return is_same


def check(tab):
    results = [
        report(steps.__name__, steps(tab, lambda: None), steps(tab, tab.restart_graphics))
        for steps in
        [sender, with_the_plan_open, friend_before_the_fuse, friend_during_the_countdown_and_at_zero]
    ]
    return all([*results, each_canvas_alone(tab)])


class QuietFiles(http.server.SimpleHTTPRequestHandler):
    def log_message(self, *_):
        pass


def main():
    names = [os.environ.get("CHROME_PATH"), os.environ.get("CHROME"), "chromium", "google-chrome"]
    chromium = next((name for name in names if name and shutil.which(name)), None)
    if not chromium:
        with open(os.environ["SKIP_FILE"], "w") as reason:
            reason.write("Chromium wasn't found")
        return True

    signal.alarm(300)  # This ends the script if Chromium stops answering.
    files = functools.partial(QuietFiles, directory=os.environ["SITE"])
    server = http.server.ThreadingHTTPServer(("127.0.0.1", 0), files)
    threading.Thread(target=server.serve_forever, daemon=True).start()
    with tempfile.TemporaryDirectory(ignore_cleanup_errors=True) as profile:
        # Chromium takes DevTools' calls on descriptor 3, answers on 4, and ends when 3 is closed.
        command = ["sh", "-c", 'exec "$@" 3<&0 4>&1 >/dev/null 2>&1', "sh", chromium, *FLAGS]
        with subprocess.Popen([*command, f"--user-data-dir={profile}"],
                              stdin=subprocess.PIPE, stdout=subprocess.PIPE) as process:
            return check(Tab(process, f"http://127.0.0.1:{server.server_port}/"))


sys.exit(0 if main() else 1)
