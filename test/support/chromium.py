"""Drives one tab of Chromium, for what a scene can't see, such as where each letter is drawn."""
import contextlib
import json
import os
import shutil
import subprocess
import sys
import tempfile
import time


class Tab:
    def __init__(self, commands, replies):
        self.commands, self.replies, self.unread, self.count = commands, replies, b"", 0
        self.session = {}
        target = self.send("Target.createTarget", url="about:blank")
        self.session = self.send("Target.attachToTarget", flatten=True, **target)
        self.send("Page.enable")

    def post(self, method, **params):
        self.count += 1
        message = {"id": self.count, "method": method, "params": params} | self.session
        self.commands.write(json.dumps(message).encode() + b"\0")
        self.commands.flush()
        return self.count

    def send(self, method, **params):
        """Makes a call of the DevTools protocol, and returns its result."""
        id = self.post(method, **params)
        while True:
            while b"\0" not in self.unread:
                more = self.replies.read1()
                assert more, "Chromium has stopped."
                self.unread += more
            text, self.unread = self.unread.split(b"\0", 1)
            reply = json.loads(text)
            if reply.get("id") == id:
                assert "result" in reply, reply
                return reply["result"]
            # The page may ask before it's left.
            if reply.get("method") == "Page.javascriptDialogOpening":
                self.post("Page.handleJavaScriptDialog", accept=True)

    def run(self, script):
        reply = self.send("Runtime.evaluate", expression=script, returnByValue=True)
        assert "exceptionDetails" not in reply, reply
        return reply["result"].get("value")

    def set_cookies(self, address, cookies):
        for cookie in cookies:
            self.send("Network.setCookie", url=address, name=cookie.name, value=cookie.value)

    def visit(self, address):
        """The server draws a screen first, and it's busy until its script has taken over."""
        self.run("window.isOld = true")
        self.send("Page.navigate", url=address)
        self.wait_until("!window.isOld && document.readyState == 'complete'")
        self.wait_for("body:not([aria-busy])")

    def wait_until(self, script):
        for _ in range(1200):
            if self.run(script):
                return
            time.sleep(0.05)
        raise AssertionError((script, self.run("document.body.innerText")))

    def wait_for(self, selector, text=""):
        self.wait_until(f"!!{shown(selector, text)}")

    def click(self, selector, text=""):
        """Clicks with the mouse, once the element has stopped moving."""
        self.wait_for(selector, text)
        self.wait_until("document.getAnimations().every(it => it.playState != 'running')")
        self.run(f"{shown(selector, text)}.scrollIntoView({{block: 'nearest'}})")
        box = self.run(f"{shown(selector, text)}.getBoundingClientRect().toJSON()")
        point = {"x": box["x"] + box["width"] / 2, "y": box["y"] + box["height"] / 2}
        for step in ["mousePressed", "mouseReleased"]:
            self.send("Input.dispatchMouseEvent", type=step, button="left", clickCount=1, **point)

    def type(self, selector, text):
        self.wait_for(selector)
        self.run(f"{shown(selector)}.focus(), document.activeElement.select()")
        self.send("Input.insertText", text=text)


def shown(selector, text=""):
    """A script that finds the first visible element that has the text."""
    return f"""[...document.querySelectorAll({json.dumps(selector)})]
        .find(it => it.checkVisibility() && it.textContent.includes({json.dumps(text)}))"""


@contextlib.contextmanager
def open_tab():
    """Skips the script if this machine has no Chromium."""
    names = [os.environ.get("CHROME_PATH", ""), "chromium", "chromium-browser", "google-chrome"]
    program = next(filter(None, map(shutil.which, names)), None)
    if program is None:
        with open(os.environ["SKIP_FILE"], "w") as file:
            file.write("Chromium wasn't found.")
        sys.exit(0)

    with tempfile.TemporaryDirectory(ignore_cleanup_errors=True) as profile:
        flags = ["--headless", "--no-sandbox", "--no-proxy-server", "--window-size=1280,1000"]
        flags += ["--disable-background-networking", "--remote-debugging-pipe"]
        # It reads its commands from file 3, and writes its replies to file 4.
        launch = ["sh", "-c", 'exec "$@" 3<&0 4>&1 </dev/null >/dev/null 2>&1', "sh", program]
        command = launch + flags + [f"--user-data-dir={profile}"]
        with subprocess.Popen(command, stdin=subprocess.PIPE, stdout=subprocess.PIPE) as process:
            try:
                yield Tab(process.stdin, process.stdout)
            finally:
                process.terminate()
