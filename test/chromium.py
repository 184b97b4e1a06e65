"""A real Chromium on the built site, for the scripts beside this file."""
import functools
import http.server
import json
import os
import shutil
import signal
import subprocess
import sys
import tempfile
import threading
import time

CHROMIUM = os.environ.get("CHROME") or os.environ.get("CHROME_PATH") or shutil.which("chromium")
PATIENCE = 30  # Seconds, for a slow machine.


class Browser:
    """Chromium with one tab, driven over the DevTools pipe."""

    def __init__(self, profile, address):
        # Chromium takes commands on descriptor 3, and answers on 4.
        self.process = subprocess.Popen(
            ["sh", "-c", 'exec "$@" 3<&0 4>&1 >/dev/null 2>&1', "sh", CHROMIUM, "--headless",
             "--no-sandbox", "--remote-debugging-pipe", f"--user-data-dir={profile}"],
            stdin=subprocess.PIPE, stdout=subprocess.PIPE, start_new_session=True)
        self.profile = profile
        self.address = address

    def __enter__(self):
        tab = self.call("Target.createTarget", url=self.address)
        self.session = self.call("Target.attachToTarget", flatten=True, **tab)
        self.call("Performance.enable", self.session, timeDomain="threadTicks")
        return self

    def __exit__(self, *_):
        os.killpg(self.process.pid, signal.SIGKILL)
        self.process.wait()

    def call(self, method, session={}, **params):
        command = {"id": 1, "method": method, "params": params, **session}
        self.process.stdin.write(json.dumps(command).encode() + b"\0")
        self.process.stdin.flush()
        while True:
            message = b""
            while (byte := self.process.stdout.read(1)) != b"\0":
                if not byte:
                    sys.exit("Chromium stopped")
                message += byte
            if (reply := json.loads(message)).get("id") == 1:
                return reply.get("result", {})

    def wait_for(self, script, what):
        deadline = time.monotonic() + PATIENCE
        while time.monotonic() < deadline:
            answer = self.call("Runtime.evaluate", self.session, expression=script)
            if answer.get("result", {}).get("value") is True:
                return
            time.sleep(0.1)
        sys.exit(f"never saw {what}")

    def click(self, label):
        self.wait_for(f"""{{
            const button = [...document.querySelectorAll("button")]
                .find(it => (it.ariaLabel ?? it.textContent) == {json.dumps(label)})
            button?.click()
            button != null
        }}""", f"the button {label!r}")

    def load_file(self, text):
        with tempfile.NamedTemporaryFile(suffix=".csv", dir=self.profile, delete=False) as file:
            file.write(text.encode())
        field = self.call("Runtime.evaluate", self.session,
                          expression="document.querySelector('input[type=file]')")["result"]
        self.call("DOM.setFileInputFiles", self.session, files=[file.name],
                  objectId=field["objectId"])

    def reload(self):
        self.wait_for("window.isStale = true", "the page")
        self.call("Page.reload", self.session)
        self.wait_for("!window.isStale", "the page again")

    def see(self, text):
        self.wait_for(f"document.body.innerText.includes({json.dumps(text)})", repr(text))

    def timed(self, what, limit, act, shown):
        """Counts the time that the page's thread works, so that a busy machine doesn't fail it."""
        def seconds_worked():
            metrics = self.call("Performance.getMetrics", self.session)["metrics"]
            return next(it["value"] for it in metrics if it["name"] == "ThreadTime")

        start = seconds_worked()
        act()
        self.see(shown)
        spent = seconds_worked() - start
        print(f"{what}: {spent:.2f} s")
        if spent > limit:
            sys.exit(f"{what} should take no more than {limit} s")


class Site(http.server.SimpleHTTPRequestHandler):
    def log_message(self, *_):
        pass


def serve_site():
    """Serves the built site, and returns its address. Without Chromium, it skips the script."""
    if not CHROMIUM:
        with open(os.environ["SKIP_FILE"], "w") as reason:
            reason.write("Chromium isn't on the PATH")
        sys.exit()

    signal.signal(signal.SIGALRM, lambda *_: sys.exit("Chromium didn't answer"))
    signal.alarm(6 * PATIENCE)

    site = functools.partial(Site, directory=os.environ["SITE"])
    server = http.server.ThreadingHTTPServer(("127.0.0.1", 0), site)
    threading.Thread(target=server.serve_forever, daemon=True).start()
    return f"http://127.0.0.1:{server.server_port}/"
