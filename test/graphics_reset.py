#!/usr/bin/env python3
"""Restarts Chromium's graphics process under the built page, which a page test can't do."""
import contextlib
import functools
import http.server
import json
import os
import pathlib
import shutil
import subprocess
import tempfile
import threading

CHROMIUM = os.environ.get("CHROME_PATH") or shutil.which("chromium")
SAVES = pathlib.Path("site/src/old_saves")

IN_THE_PAGE = """
const canvases = () => [...document.querySelectorAll("canvas")]
const lost = () => canvases().filter(it => it.getContext("2d").isContextLost())
const frames = async count => { while (count--) await new Promise(requestAnimationFrame) }
const until = async holds => { while (!holds()) await frames(1) }
const button = label => [...document.querySelectorAll("button")].find(it => it.innerText == label)
const press = async label => { await until(() => button(label)); button(label).click() }

// Each canvas as 20 by 20 patches. A swaying tree or a falling leaf barely changes a patch's color.
const look = () => canvases().map(canvas => {
  const pen = new OffscreenCanvas(400, 400).getContext("2d", { willReadFrequently: true })
  pen.drawImage(canvas, 0, 0, 400, 400)
  const patches = Array(20 * 20 * 4).fill(0)
  pen.getImageData(0, 0, 400, 400).data.forEach((level, i) => {
    const [x, y] = [(i >> 2) % 400, Math.floor(i / 1600)]
    patches[(Math.floor(y / 20) * 20 + Math.floor(x / 20)) * 4 + i % 4] += level / 400
  })
  return patches
})
"""


class Files(http.server.SimpleHTTPRequestHandler):
    def log_message(self, *_):
        pass


class Tab:
    """Speaks the DevTools protocol over Chromium's pipe."""

    def __init__(self, process):
        self.process, self.unread, self.calls, self.session = process, b"", 0, None
        target = self.call("Target.createTarget", url="about:blank")["targetId"]
        self.session = self.call("Target.attachToTarget", targetId=target, flatten=True)["sessionId"]

    def call(self, method, **params):
        self.calls += 1
        request = {"id": self.calls, "method": method, "params": params}
        if not method.startswith(("Browser.", "Target.")):
            request["sessionId"] = self.session
        self.process.stdin.write(json.dumps(request).encode() + b"\0")
        self.process.stdin.flush()
        while True:
            while b"\0" not in self.unread:
                more = self.process.stdout.read1()
                assert more, f"Chromium ended or timed out during {request}"
                self.unread += more
            message, self.unread = self.unread.split(b"\0", 1)
            reply = json.loads(message)
            if reply.get("id") == self.calls:
                assert "result" in reply and "exceptionDetails" not in reply["result"], reply
                return reply["result"]

    def run(self, code):
        reply = self.call("Runtime.evaluate", expression=code, awaitPromise=True, returnByValue=True)
        return reply["result"].get("value")

    def load(self):
        self.call("Page.navigate", url=self.address)
        self.run("until(() => window.glade).then(() => frames(5))")

    def lose_graphics(self):
        self.run("void (window.loss = new Promise(done => glade.oncontextlost = () => done()))")
        self.call("Browser.crashGpuProcess")
        self.run("loss")

    def wait_for_recovery(self):
        # Five frames are well within the second that's allowed, and a slow machine still has them.
        self.run("until(() => lost().length == 0).then(() => frames(5))")


@contextlib.contextmanager
def open_on(save):
    files = functools.partial(Files, directory=os.environ["SITE"])
    server = http.server.ThreadingHTTPServer(("127.0.0.1", 0), files)
    threading.Thread(target=server.serve_forever, daemon=True).start()
    with tempfile.TemporaryDirectory(ignore_cleanup_errors=True) as profile:
        # Even with no GPU, the graphics process holds every canvas.
        flags = ["--headless", "--disable-gpu", "--remote-debugging-pipe", "--window-size=1280,900"]
        if os.environ.get("STET_NO_BROWSER_SANDBOX"):
            flags.append("--no-sandbox")
        with_pipe = ["sh", "-c", 'exec "$@" 3<&0 4>&1 >/dev/null 2>&1', "sh"]
        command = [*with_pipe, CHROMIUM, *flags, f"--user-data-dir={profile}"]
        process = subprocess.Popen(command, stdin=subprocess.PIPE, stdout=subprocess.PIPE)
        deadline = threading.Timer(120, process.kill)
        deadline.start()
        try:
            tab = Tab(process)
            store = f"localStorage.wood ??= {json.dumps((SAVES / save).read_text())}"
            tab.call("Page.enable")
            tab.call("Page.addScriptToEvaluateOnNewDocument", source=f"{store}\n{IN_THE_PAGE}")
            tab.address = f"http://127.0.0.1:{server.server_port}/"
            tab.load()
            yield tab
        finally:
            process.terminate()
            process.wait()
            deadline.cancel()
            server.shutdown()


def expect_alike(before, after, when):
    assert len(before) == len(after), f"{when}, the page has other canvases"
    for number, (old, new) in enumerate(zip(before, after)):
        assert max(old) > 200, f"{when}, canvas {number} was blank to begin with"
        change = max(abs(a - b) for a, b in zip(old, new))
        assert change < 30, f"{when}, part of canvas {number} has changed by {change:.0f} of 255"


def expect_to_survive_two_resets(tab, name):
    before, save = tab.run("look()"), tab.run("localStorage.wood")
    for reset in ["first", "second"]:
        tab.lose_graphics()
        tab.wait_for_recovery()
        expect_alike(before, tab.run("look()"), f"{name}, after the {reset} reset")
        assert tab.run("localStorage.wood") == save, f"{name}, the save has changed"


def expect_as_if_reloaded(save, labels):
    """Whatever is pressed while the graphics are gone, every canvas comes back as a new one would."""
    with open_on(save) as tab:
        tab.lose_graphics()
        for label in labels:
            tab.run(f"press({json.dumps(label)})")
        tab.wait_for_recovery()
        recovered = tab.run("look()")
        tab.load()
        expect_alike(tab.run("look()"), recovered, f"In {save}, after {labels}")


def main():
    if not CHROMIUM:
        pathlib.Path(os.environ["SKIP_FILE"]).write_text("Chromium isn't on the PATH")
        return

    with open_on("october.json") as tab:
        # The picture, four foods and four memories.
        assert tab.run("canvases().length") == 9
        expect_to_survive_two_resets(tab, "While she waits in October")

    with open_on("lurking.json") as tab:
        tab.run("press('Pause').then(() => frames(5))")
        expect_to_survive_two_resets(tab, "While paused")

    # These need sprites and canvases that are old, new or both.
    expect_as_if_reloaded("february.json", [])
    expect_as_if_reloaded("october.json", ["Field notes", "Her memory"])
    expect_as_if_reloaded("under_way.json", ["Skip ahead"])
    expect_as_if_reloaded("lurking.json", ["Skip ahead", "Come back in November", "Skip ahead"])


main()
