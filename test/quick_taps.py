#!/usr/bin/env python3
"""Quick taps on the picture never zoom the page or select anything, and a pinch still zooms.

A page test can't see styles, selections or the zoom, so this drives Chromium itself. Chromium never
zooms a page like this one for a double tap, so for that it reads what other browsers are told.
"""
import functools, http.server, json, os, shutil, signal, subprocess, sys, tempfile, threading, time


class Files(http.server.SimpleHTTPRequestHandler):
    def log_message(self, *_):
        pass


class Tab:
    def __init__(self, chromium, profile):
        # Chromium reads its commands from descriptor 3, and answers on 4.
        self.process = subprocess.Popen(
            ["sh", "-c", 'exec "$@" 3<&0 4>&1 >/dev/null 2>&1', "sh", chromium, "--headless",
             "--no-sandbox", "--remote-debugging-pipe", f"--user-data-dir={profile}"],
            stdin=subprocess.PIPE, stdout=subprocess.PIPE)
        self.session, self.calls = {}, 0
        target = self.call("Target.createTarget", url="about:blank")
        self.session = self.call("Target.attachToTarget", flatten=True, **target)

    def call(self, method, **params):
        self.calls += 1
        request = {"id": self.calls, "method": method, "params": params, **self.session}
        self.process.stdin.write(json.dumps(request).encode() + b"\0")
        self.process.stdin.flush()
        while True:
            reply = json.loads(b"".join(iter(lambda: self.process.stdout.read(1) or b"\0", b"\0")))
            if reply.get("id") == self.calls:
                assert "result" in reply, reply
                return reply["result"]

    def value(self, expression):
        return self.call("Runtime.evaluate", expression=expression)["result"].get("value")

    def close(self):
        self.process.stdin.close()
        self.process.wait()


def faults_of(tab, address):
    tab.call("Emulation.setDeviceMetricsOverride",
             width=390, height=844, deviceScaleFactor=1, mobile=True)
    tab.call("Page.navigate", url=address)
    while not tab.value("!!document.querySelector('canvas')"):
        time.sleep(0.1)

    # "manipulation" allows scrolling and pinching, but no zoom for a double tap.
    bottom = tab.value("document.querySelector('canvas').getBoundingClientRect().bottom")
    for x, y in [(x, y) for x in (30, 195, 360) for y in (30, 320, round(bottom) - 20)]:
        style = f"getComputedStyle(document.elementFromPoint({x}, {y}))"
        for name, wanted in [("touchAction", "manipulation"), ("userSelect", "none")]:
            if (found := tab.value(f"{style}.{name}")) != wanted:
                yield f"at ({x}, {y}), {name} is {found}"

        for count in (1, 2, 3):
            for kind in ("mousePressed", "mouseReleased"):
                tab.call("Input.dispatchMouseEvent",
                         type=kind, x=x, y=y, button="left", clickCount=count)
        if tab.value("getSelection().type") == "Range":
            yield f"quick clicks at ({x}, {y}) selected something"

    tab.call("Emulation.setTouchEmulationEnabled", enabled=True, maxTouchPoints=2)
    for spread in range(20, 140, 10):
        fingers = [{"x": 195 - spread, "y": 500}, {"x": 195 + spread, "y": 500}]
        tab.call("Input.dispatchTouchEvent",
                 type="touchStart" if spread == 20 else "touchMove", touchPoints=fingers)
    tab.call("Input.dispatchTouchEvent", type="touchEnd", touchPoints=[])
    deadline = time.monotonic() + 20
    while tab.value("visualViewport.scale") < 1.5:
        if time.monotonic() > deadline:
            yield "a pinch didn't zoom"
            break
        time.sleep(0.1)


def main():
    signal.signal(signal.SIGALRM, lambda *_: sys.exit("Chromium took too long"))
    signal.alarm(180)
    chromium = os.environ.get("CHROME_PATH") or shutil.which("chromium") or sys.exit("no Chromium")
    files = functools.partial(Files, directory=os.environ["SITE"])
    server = http.server.ThreadingHTTPServer(("127.0.0.1", 0), files)
    threading.Thread(target=server.serve_forever, daemon=True).start()
    with tempfile.TemporaryDirectory(ignore_cleanup_errors=True) as profile:
        tab = Tab(chromium, profile)
        try:
            faults = list(faults_of(tab, f"http://127.0.0.1:{server.server_port}/"))
        finally:
            tab.close()

    sys.exit("\n".join(faults) or None)


main()
