#!/usr/bin/env python3
"""Checks that every kind of round's sketch is wholly in sight in every frame of its glance.

The page tests can't see a smooth scroll under way, so this drives Chromium in real time.
Run it from the project's top, with port 8080 free. It takes about four minutes.
"""
import json
import os
import subprocess
import tempfile
import time
import urllib.request

ADDRESS = "http://127.0.0.1:8080/"
WINDOWS = [(390, 780), (340, 560), (320, 340), (667, 340), (1280, 800)]

# Focusing a button from the other chapter makes the page glide to it.
# The shorter pauses press it in mid-glide.
WATCH = """(async () => {
  const sleep = ms => new Promise(done => setTimeout(done, ms));
  const box = selector => document.querySelector(selector)?.getBoundingClientRect();
  const button = text => [...document.querySelectorAll("button")].find(it => it.textContent == text);
  for (const text of ["Take a job", "File it"]) { button(text).click(); await sleep(1000); }

  const glances = [];
  for (const text of ["Line it up", "Test my sketch", "Try a stranger"]) {
    for (const pause of [60, 150, 400, 1200]) {
      if (text != "Line it up") button("Take a job").scrollIntoView({ behavior: "instant" });
      button(text).focus();
      await sleep(pause);
      button(text).click();
      const glance = { text, pause, frames_in_sight: 0, frames_cut_off: 0 }, start = performance.now();
      while (performance.now() - start < 1900) {
        // The timer lets the page's own work for this frame finish first.
        await new Promise(requestAnimationFrame);
        await sleep(0);
        const sketch = box(".sketch svg");
        if (!sketch) continue;
        const is_in_sight = box("aside").bottom <= sketch.top && sketch.bottom <= innerHeight;
        glance[is_in_sight ? "frames_in_sight" : "frames_cut_off"] += 1;
      }
      glances.push(glance);
      document.querySelector(".wall button").click();
      await sleep(200);
    }
  }
  return glances;
})()"""


def call(chromium, method, session=None, **params):
    request = {"id": 1, "method": method, "params": params}
    if session:
        request["sessionId"] = session
    chromium.stdin.write(json.dumps(request).encode() + b"\0")
    chromium.stdin.flush()
    while True:
        reply = json.loads(b"".join(iter(lambda: chromium.stdout.read(1) or b"\0", b"\0")))
        if "id" in reply:
            return reply["result"]


def watch(chromium, width, height):
    target = call(chromium, "Target.createTarget", url="about:blank")
    session = call(chromium, "Target.attachToTarget", flatten=True, **target)["sessionId"]
    call(chromium, "Emulation.setDeviceMetricsOverride", session,
         width=width, height=height, deviceScaleFactor=1, mobile=width < 700)
    call(chromium, "Page.navigate", session, url=ADDRESS)
    time.sleep(3)
    reply = call(chromium, "Runtime.evaluate", session,
                 expression=WATCH, awaitPromise=True, returnByValue=True)
    assert "exceptionDetails" not in reply, reply
    call(chromium, "Target.closeTarget", **target)
    return reply["result"]["value"]


def wait_for_server():
    for _ in range(120):
        try:
            return urllib.request.urlopen(ADDRESS).close()
        except OSError:
            time.sleep(1)
    raise SystemExit("the page isn't being served")


with tempfile.TemporaryDirectory(ignore_cleanup_errors=True) as profile:
    server = subprocess.Popen(["stet", "run", "--watch"], stdout=subprocess.DEVNULL)

    # Chromium reads commands from file descriptor 3, and answers on 4.
    launch = 'exec "$0" --headless --no-sandbox --remote-debugging-pipe --user-data-dir="$1" 3<&0 4>&1'
    browser = subprocess.Popen(["sh", "-c", launch, os.environ.get("CHROME_PATH", "chromium"), profile],
                               stdin=subprocess.PIPE, stdout=subprocess.PIPE, stderr=subprocess.DEVNULL)
    try:
        wait_for_server()
        for size in WINDOWS:
            for glance in watch(browser, *size):
                print(size, glance)
                assert glance["frames_in_sight"] > 0 and glance["frames_cut_off"] == 0
    finally:
        for process in (browser, server):
            process.terminate()
            process.wait()
