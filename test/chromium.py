"""Drives the built site in Chromium, for what a page test can't do."""
import contextlib, functools, http.server, json, os, shutil, signal, subprocess, sys, threading, time

PATIENCE_SECONDS = 60


def serve():
    """Serves the site until the script ends, and returns its address."""

    class Quiet(http.server.SimpleHTTPRequestHandler):
        def log_message(self, *_):
            pass

    handler = functools.partial(Quiet, directory=os.environ["SITE"])
    server = http.server.ThreadingHTTPServer(("127.0.0.1", 0), handler)
    threading.Thread(target=server.serve_forever, daemon=True).start()
    return f"http://127.0.0.1:{server.server_port}/"


@contextlib.contextmanager
def open_page(address, profile):
    """Gives a Page in a browser of its own, which is killed afterward, as in a crash."""
    program = os.environ.get("CHROME_PATH") or shutil.which("chromium")
    if not program:
        with open(os.environ["SKIP_FILE"], "w") as reason:
            reason.write("Chromium wasn't found.")
        sys.exit(0)

    # Chromium takes its commands on descriptor 3, and answers on 4.
    browser = subprocess.Popen(
        ["sh", "-c", 'exec "$@" 3<&0 4>&1 >/dev/null 2>&1', "sh", program, "--headless",
         "--no-sandbox", "--remote-debugging-pipe", f"--user-data-dir={profile}"],
        stdin=subprocess.PIPE, stdout=subprocess.PIPE, bufsize=0, start_new_session=True)
    try:
        yield Page(browser, address)
    finally:
        os.killpg(browser.pid, signal.SIGKILL)
        browser.wait()


class Page:
    def __init__(self, browser, address):
        self.browser, self.unread, self.last_id, self.session = browser, b"", 0, {}
        target = self.call("Target.createTarget", url=address)["targetId"]
        self.session = self.call("Target.attachToTarget", targetId=target, flatten=True)
        self.wait_for("document.querySelector('.section') != null", True)

    def call(self, method, **params):
        self.last_id += 1
        request = {"id": self.last_id, "method": method, "params": params, **self.session}
        self.browser.stdin.write(json.dumps(request).encode() + b"\0")
        while True:
            while b"\0" not in self.unread:
                self.unread += self.browser.stdout.read(65536) or sys.exit("Chromium has gone.")
            message, self.unread = self.unread.split(b"\0", 1)
            reply = json.loads(message)
            if reply.get("id") == self.last_id:
                return reply.get("result", {})

    def value(self, code):
        """What some JavaScript gives, or None if it throws or the page is still loading."""
        reply = self.call("Runtime.evaluate", expression=code, returnByValue=True)
        return reply.get("result", {}).get("value")

    def wait_for(self, code, expected):
        deadline = time.monotonic() + PATIENCE_SECONDS
        while (found := self.value(code)) != expected:
            if time.monotonic() > deadline:
                sys.exit(f"{code} gave {found}, and not {expected}.")
            time.sleep(0.1)

    def click(self, label):
        buttons = "[...document.querySelectorAll('button')]"
        button = f"{buttons}.find(it => it.textContent.trim().startsWith({json.dumps(label)}))"
        self.wait_for(f"({button}.click(), true)", True)
