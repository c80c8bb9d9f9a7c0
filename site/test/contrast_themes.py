#!/usr/bin/env python3
"""Looks at the built page's pixels with forced colors, which a page test can't turn on."""
import base64, functools, http.server, json, os, re, shutil, subprocess, sys
import tempfile, threading, time

SITE = os.environ["SITE"]
CHROMIUM = os.environ.get("CHROME_PATH") or shutil.which("chromium") or shutil.which("chrome")
SCALE = 2


class QuietHandler(http.server.SimpleHTTPRequestHandler):
    def log_message(self, *_):
        pass


class Tab:
    """A tab of Chromium, which is driven through a pipe."""

    def __init__(self, profile):
        flags = ["--headless", "--remote-debugging-pipe", f"--user-data-dir={profile}"]
        if os.geteuid() == 0:
            flags.append("--no-sandbox")  # It won't start as root otherwise.
        through_pipe = 'exec "$@" 3<&0 4>&1 </dev/null >/dev/null 2>&1'
        self.process = subprocess.Popen(
            ["sh", "-c", through_pipe, "sh", CHROMIUM, *flags],
            stdin=subprocess.PIPE, stdout=subprocess.PIPE)
        self.calls, self.unread, self.session = 0, b"", {}
        target = self.call("Target.createTarget", url="about:blank")
        self.session = self.call("Target.attachToTarget", **target, flatten=True)

    def call(self, method, **params):
        self.calls += 1
        message = {"id": self.calls, "method": method, "params": params, **self.session}
        self.process.stdin.write(json.dumps(message).encode() + b"\0")
        self.process.stdin.flush()
        while True:
            while b"\0" not in self.unread:
                self.unread += self.process.stdout.read1() or sys.exit("Chromium has gone")
            text, self.unread = self.unread.split(b"\0", 1)
            reply = json.loads(text)
            if reply.get("id") == self.calls:
                return reply["result"] if "result" in reply else sys.exit(f"{method}: {reply}")

    def run(self, function, *arguments):
        reply = self.call("Runtime.evaluate", returnByValue=True, awaitPromise=True,
                          expression=f"({function})(...{json.dumps(arguments)})")
        assert "exceptionDetails" not in reply, reply
        return reply["result"].get("value")

    def wait_for(self, function, *arguments):
        deadline = time.monotonic() + 30
        while not self.run(function, *arguments):
            assert time.monotonic() < deadline, f"never found {arguments}"
            time.sleep(0.05)

    def click(self, label):
        self.wait_for("""label => {
            const named = it => (it.ariaLabel ?? it.textContent).endsWith(label);
            const control = [...document.querySelectorAll("button, input")].find(named);
            control?.click();
            return Boolean(control);
        }""", label)

    def texts(self, selector):
        return self.run("s => [...document.querySelectorAll(s)].map(it => it.textContent)", selector)

    def open_afresh(self, address):
        self.call("Page.navigate", url="about:blank")
        self.call("Storage.clearDataForOrigin", origin=address, storageTypes="all")
        self.call("Page.navigate", url=address)
        self.click("Sounds")

    def close(self):
        self.session = {}
        self.call("Browser.close")
        self.process.wait()


# For each match, this gives the contrast of what's drawn on it, from a picture of the page. `ground`
# is that of its commonest color with the page's, and the others are against that color.
MEASURE = """async (selector, png, scale) => {
    const bytes = Uint8Array.from(atob(png), letter => letter.charCodeAt(0));
    const picture = await createImageBitmap(new Blob([bytes]));
    const canvas = new OffscreenCanvas(picture.width, picture.height).getContext("2d");
    canvas.drawImage(picture, 0, 0);
    const linear = c => (c /= 255) <= 0.04045 ? c / 12.92 : ((c + 0.055) / 1.055) ** 2.4;
    const lights = (x, y, width, height) => {
        const area = [x, y, width, height].map(length => Math.max(1, Math.round(length * scale)));
        const {data} = canvas.getImageData(...area), found = [];
        for (let i = 0; i < data.length; i += 4) {
            found.push(0.2126 * linear(data[i]) + 0.7152 * linear(data[i + 1])
                + 0.0722 * linear(data[i + 2]) + 0.05);
        }
        return found;
    };
    const contrast = (a, b) => Math.max(a / b, b / a);
    const page = lights(1, 1, 1, 1)[0];
    return [...document.querySelectorAll(selector)].map(element => {
        const {x, y, width, height} = element.getBoundingClientRect();
        const em = parseFloat(getComputedStyle(element).fontSize);
        const all = lights(x, y, width, height).sort((a, b) => a - b);
        const ground = all[all.length >> 1];
        const ink = (...area) => lights(...area).reduce((a, b) => Math.max(a, contrast(b, ground)), 1);
        return {
            text: element.textContent,
            ground: contrast(ground, page),
            letters: ink(x + width * 0.2, y + em * 0.4, width * 0.6, em * 0.6),
            mark: ink(x + width * 0.3, y + height - em * 0.27, width * 0.4, em * 0.13),
            edge: ink(x + width * 0.25, y - 1, width * 0.5, 2.5),
        };
    });
}"""


def measure(tab, selector):
    tab.wait_for("s => document.querySelector(s) && !document.getAnimations().length", selector)
    tab.run("() => scrollTo(0, 0)")
    return tab.run(MEASURE, selector, tab.call("Page.captureScreenshot")["data"], SCALE)


def expect_clear_parts(tab, area, picked):
    """Each part can be read and has its mark, and just those that are `picked` stand out."""
    parts = measure(tab, f"{area} .part")
    for part in parts:
        assert part["letters"] >= 4.5, f"hard to read in {area}: {part}"
        assert part["mark"] >= 3, f"no mark in {area}: {part}"
    standing_out = [part["text"] for part in parts if part["ground"] >= 3]
    assert standing_out == picked, f"{standing_out} stand out in {area}, and not {picked}"


def expect_boxed(tab, selector, shaky):
    boxed = [it["text"] for it in measure(tab, selector) if it["edge"] > 1.1]
    assert boxed == shaky, f"{boxed} are boxed in {selector}, and not {shaky}"


def press_next(tab):
    tab.run("() => document.getElementById('next').click()")
    time.sleep(0.6)  # A quicker press would be taken for a slip.


def printout(tab):
    pdf = base64.b64decode(tab.call("Page.printToPDF")["data"])
    return re.findall(rb"stream\n(.*?)endstream", pdf, re.DOTALL)


def check_first_chain(tab):
    for label in ["s as in sun", "a as in apple", "t as in tent", "p as in pig", "Start reading"]:
        tab.click(label)
    tab.wait_for("() => Boolean(document.querySelector('.stage'))")
    while tab.texts(".stage .word") != ["Tap,", "Pat!"]:
        tab.click("Skip")
    tab.click("p in tap")
    expect_clear_parts(tab, ".stage", ["p"])
    while tab.texts(".stage h2") != ["Sentence 2 of 8"]:
        press_next(tab)
        expect_clear_parts(tab, ".stage", [])

    tab.click("Take home")
    for area, word in [(".words", "li"), (".chain", ".link")]:
        expect_boxed(tab, f"{area} {word}", ["tap"])
        expect_clear_parts(tab, area, ["p"])
    expect_clear_parts(tab, ".sentences", [])

    with_theme = printout(tab)
    tab.call("Emulation.setEmulatedMedia", features=[])
    assert with_theme and with_theme == printout(tab), "the theme changes the printout"


def check_every_mark(tab):
    """Dots, bars, loops and hearts, tapped and not, on each screen that draws them."""
    def spelling(divided):
        return {"sounds": divided.split("."), "is_name": False}

    def show(step, drill):
        known = {"sounds": "s a t p i n c k o sh a_e".split(), "sight_words": ["the", "said"]}
        today = tab.run("() => new Date().toLocaleDateString('sv')")
        drill = {"known": known, "session": {"day": today}, **drill}
        tab.run("""text => {
            localStorage.readers = text;
            dispatchEvent(new StorageEvent("storage", {key: "readers", storageArea: localStorage}));
        }""", json.dumps({"current": {"id": 1, "drill": drill}}))
        tab.click(step)

    words = [{"sounded": spelling("sh.i.p")}, {"sounded": spelling("c.a_e.k")}, {"sight": "the"}]
    show("Read", {"cards": [{"exercise": {"warm_up": words}}]})
    expect_clear_parts(tab, ".stage", [])
    for label, picked in [("sh in ship", ["sh"]), ("i in ship", ["i"]), ("k in cake", ["k"]),
                          ("a in cake", ["a", "e"]), ("sight word the", ["the"])]:
        tab.click(label)
        expect_clear_parts(tab, ".stage", picked)
        tab.click(label)

    links = {"trouble": "sh", "words": [spelling("sh.i.p"), spelling("sh.o.p")]}
    taps = [{"position": 0, "place": 0}]
    show("Read", {"cards": [{"exercise": {"chain": links}, "taps": taps, "step": 1}]})
    expect_clear_parts(tab, ".stage", [])
    tab.click("o in shop")
    expect_clear_parts(tab, ".stage", ["o"])
    tab.click("o in shop")
    missed, showing = measure(tab, ".links li")
    assert missed["ground"] >= 3 > showing["ground"] and missed["letters"] >= 4.5, (missed, showing)

    for shaky, sound, picked in [("ship", "sh", ["sh"]), ("cake", "a_e", ["a", "e"]), ("the", "", [])]:
        record = {text: {"is_shaky": False, "session": 0}
                  for text in "ship cake the said Pat sat shop tape".split()}
        record[shaky] = {"is_shaky": True, "session": 0, "missed": sound.split()}
        show("Take home", {"progress": {"words": record}})
        expect_boxed(tab, ".words li", [shaky])
        expect_clear_parts(tab, ".words", picked)
        expect_clear_parts(tab, ".sentences", [])

    tab.click("Sounds")
    expect_clear_parts(tab, ".sample", [])


def main():
    if not CHROMIUM:
        with open(os.environ["SKIP_FILE"], "w") as reason:
            return reason.write("Chromium wasn't found.")

    handler = functools.partial(QuietHandler, directory=SITE)
    server = http.server.ThreadingHTTPServer(("127.0.0.1", 0), handler)
    threading.Thread(target=server.serve_forever, daemon=True).start()
    with tempfile.TemporaryDirectory(ignore_cleanup_errors=True) as profile:
        tab = Tab(profile)
        try:
            tab.call("Emulation.setDeviceMetricsOverride",
                     width=1280, height=1200, deviceScaleFactor=SCALE, mobile=False)
            # It's about noon there, so no session runs into the next day.
            tab.call("Emulation.setTimezoneOverride",
                     timezoneId=f"Etc/GMT{time.gmtime().tm_hour - 12:+d}")
            for scheme in ["light", "dark"]:
                for check in [check_first_chain, check_every_mark]:
                    print(scheme, check.__name__, flush=True)
                    tab.call("Emulation.setEmulatedMedia", features=[
                        {"name": "forced-colors", "value": "active"},
                        {"name": "prefers-color-scheme", "value": scheme},
                    ])
                    tab.open_afresh(f"http://127.0.0.1:{server.server_port}")
                    check(tab)
        finally:
            tab.close()


main()
