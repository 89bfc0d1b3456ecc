#!/usr/bin/env python3
"""Real touches on the built page, in Chromium's phone mode.

A page test can't see a pinch's zoom, since its tab undoes that when the last finger lifts.
"""
import functools
import http.server
import json
import os
import shutil
import subprocess
import tempfile
import threading
import time

WIDTH, HEIGHT = 390, 800

# The software GPU is slow, and nothing here looks at the picture. So the page draws nothing, and
# gets few frames.
SAVE_WORK = """
    GPURenderPassEncoder.prototype.draw = GPURenderPassEncoder.prototype.drawIndexed = () => {}
    window.nextFrame = requestAnimationFrame.bind(window)
    window.requestAnimationFrame = then => setTimeout(() => nextFrame(then), 300)
"""


class Phone:
    def __init__(self, profile):
        chromium = os.environ.get("CHROME_PATH") or shutil.which("chromium") or "chrome"
        self.browser = subprocess.Popen(
            # Chromium reads commands from descriptor 3, and answers on 4.
            ["sh", "-c", 'exec "$@" 3<&0 4>&1 </dev/null >/dev/null 2>&1', "sh", chromium,
             "--headless", "--no-sandbox", "--remote-debugging-pipe", f"--user-data-dir={profile}",
             "--enable-unsafe-webgpu", "--use-webgpu-adapter=swiftshader", "--use-angle=swiftshader",
             "--enable-features=Vulkan", "--use-vulkan=swiftshader", "--disable-background-networking"],
            stdin=subprocess.PIPE, stdout=subprocess.PIPE)
        self.sent, self.unread, self.session = 0, b"", {}
        tab = self.send("Target.createTarget", url="about:blank")
        self.session = self.send("Target.attachToTarget", **tab, flatten=True)
        self.send("Emulation.setDeviceMetricsOverride", width=WIDTH, height=HEIGHT, deviceScaleFactor=1, mobile=True)
        self.send("Emulation.setTouchEmulationEnabled", enabled=True, maxTouchPoints=5)
        self.send("Page.enable")
        self.send("Page.addScriptToEvaluateOnNewDocument", source=SAVE_WORK)

    def send(self, method, **params):
        self.sent += 1
        command = {"id": self.sent, "method": method, "params": params, **self.session}
        self.browser.stdin.write(json.dumps(command).encode() + b"\0")
        self.browser.stdin.flush()
        while True:
            while b"\0" not in self.unread:
                more = self.browser.stdout.read1()
                assert more, "Chromium has gone"
                self.unread += more
            text, self.unread = self.unread.split(b"\0", 1)
            answer = json.loads(text)
            if answer.get("id") == self.sent:
                assert "result" in answer, answer
                return answer["result"]

    def ask(self, code):
        answer = self.send("Runtime.evaluate", expression=code, returnByValue=True, awaitPromise=True)
        assert "exceptionDetails" not in answer, answer
        return answer["result"].get("value")

    def wait_until(self, code):
        deadline = time.monotonic() + 60
        while not self.ask(f"!!({code})"):
            assert time.monotonic() < deadline, f"never true: {code}"
            time.sleep(0.05)

    def settle(self):
        self.ask("Promise.allSettled(document.getAnimations().map(it => it.finished))")
        self.ask("new Promise(done => nextFrame(() => nextFrame(done)))")

    def touch(self, *moments):
        """Each moment has a place for every finger."""
        for k, places in enumerate(moments):
            fingers = [{"x": x, "y": y, "id": n} for n, (x, y) in enumerate(places)]
            self.send("Input.dispatchTouchEvent", type="touchMove" if k else "touchStart", touchPoints=fingers)

        # Fingers that lift while they move start a fling, which the next tap would only stop.
        if len(moments) > 1:
            time.sleep(0.1)
        self.send("Input.dispatchTouchEvent", type="touchEnd", touchPoints=[])
        self.settle()

    def spread(self, x, y):
        self.touch(*[[(x - half, y), (x + half, y)] for half in range(50, 91, 10)])

    def middle_of(self, element):
        box = self.ask(f"{element}.getBoundingClientRect().toJSON()")
        return box["x"] + box["width"] / 2, box["y"] + box["height"] / 2

    def tap(self, label):
        self.wait_until(button(label))
        self.settle()
        middle = self.middle_of(button(label))
        assert self.ask(f"{button(label)}.contains(document.elementFromPoint{middle})"), f"{label} is covered"
        self.touch([middle])

    def out_of_view(self, selector):
        return self.ask(f"""[...document.querySelectorAll({selector!r})].filter(element => {{
            const box = element.getBoundingClientRect(), view = visualViewport
            return box.left < view.offsetLeft || box.right > view.offsetLeft + view.width
                || box.top < view.offsetTop || box.bottom > view.offsetTop + view.height
        }}).map(element => element.textContent)""")


def button(label):
    return f"[...document.querySelectorAll('button')].find(it => (it.ariaLabel ?? it.textContent) == {label!r} && !it.disabled)"


def expect_all_in_view(phone, after):
    phone.wait_until("!document.querySelector('dialog')")
    assert phone.ask("document.querySelectorAll('.bar button').length") == 14
    lost = phone.out_of_view(".bar button, .heading, .tally")
    assert not lost, f"out of view after {after}: {lost}"


def keep_a_sketch(phone):
    phone.tap("Artist")
    phone.tap("Keep")
    phone.wait_until("document.querySelector('.toast')")


def the_buttons_stay_in_view(phone):
    phone.spread(*phone.middle_of("document.querySelector('[aria-label=Tools]')"))
    expect_all_in_view(phone, "a spread on the tools")

    phone.tap("Sketchbook")
    phone.spread(290, 330)
    phone.tap("Close")
    expect_all_in_view(phone, "a spread on the book, and Close")

    phone.tap("Sketchbook")
    phone.tap("Remove")
    phone.wait_until(button("No"))
    phone.spread(*phone.middle_of("document.querySelector('dialog.confirm')"))
    phone.tap("No")
    phone.wait_until(f"!{button('No')}")
    phone.tap("Close")
    expect_all_in_view(phone, "a spread on Remove's question")

    phone.tap("Sketchbook")
    phone.spread(195, 440)
    phone.tap("Rake again")
    expect_all_in_view(phone, "a spread on the picture, and Rake again")


def a_pinch_on_the_sand_undoes_any_zoom(phone):
    """A browser may be set to zoom whatever a page says, and a reload keeps the zoom."""
    phone.send("Emulation.setPageScaleFactor", pageScaleFactor=1.4)
    phone.settle()
    assert phone.out_of_view(".bar button")
    phone.touch(*[[(140 - half, 300), (140 + half, 300)] for half in range(110, 19, -10)])
    expect_all_in_view(phone, "a pinch on the sand")
    phone.tap("Undo")
    phone.wait_until("document.body.innerText.includes('you have no stroke')")


def fill_the_book(phone):
    phone.ask("""
        const key = Object.keys(localStorage).find(key => key.endsWith('sketchbook'))
        const [page] = JSON.parse(localStorage[key]).pages
        localStorage[key] = JSON.stringify({ pages: Array(8).fill(page) })
        document.body.replaceChildren()""")
    phone.send("Page.reload")


def one_finger_scrolls_to_the_last_sketch(phone):
    phone.tap("Sketchbook")
    phone.wait_until("document.querySelectorAll('.book li').length == 8")
    for _ in range(20):
        if not phone.out_of_view(".book li:last-child button"):
            return
        phone.touch(*[[(195, y)] for y in range(650, 149, -50)])
    assert False, "one finger doesn't scroll the book"


def no_touch_zooms(phone, scene):
    """Spreads two fingers from all over the screen, and from each part that shows."""
    places = phone.ask("""[...document.querySelectorAll('.toast, .panel, dialog, dialog button')]
        .map(element => element.getBoundingClientRect())
        .map(box => [box.x + box.width / 2, box.y + box.height / 2])
        .filter(([x, y]) => 0 < y && y < innerHeight)
        .reverse()""")
    places += [(x, y) for x in (4, 130, 260, 386) for y in range(4, HEIGHT, 158)]
    for x, y in places:
        # The second finger starts beside the first, so that both are on the same part.
        way = 1 if x < WIDTH / 2 else -1
        phone.touch(*[[(x, y), (x + way * apart, y)] for apart in range(2, 183, 45)])
        zoom = phone.ask("visualViewport.scale")
        assert zoom == 1, f"a spread from ({x:.0f}, {y:.0f}) zoomed {scene} to {zoom:.1f} times"


def no_touch_zooms_anywhere(phone):
    no_touch_zooms(phone, "the book")
    phone.ask("document.querySelector('.book').scrollTo(0, 0)")
    phone.tap("Remove")
    phone.wait_until(button("No"))
    no_touch_zooms(phone, "Remove's question")
    phone.tap("No")
    phone.wait_until(f"!{button('No')}")
    phone.tap("Close")
    phone.tap("Keep")
    phone.wait_until("document.querySelector('.toast')")
    no_touch_zooms(phone, "the shore")


class QuietFiles(http.server.SimpleHTTPRequestHandler):
    def log_message(self, *_):
        pass


def main():
    files = functools.partial(QuietFiles, directory=os.environ["SITE"])
    server = http.server.ThreadingHTTPServer(("127.0.0.1", 0), files)
    threading.Thread(target=server.serve_forever, daemon=True).start()
    with tempfile.TemporaryDirectory(ignore_cleanup_errors=True) as profile:
        phone = Phone(profile)
        try:
            phone.send("Page.navigate", url=f"http://127.0.0.1:{server.server_port}/")
            keep_a_sketch(phone)
            a_pinch_on_the_sand_undoes_any_zoom(phone)
            the_buttons_stay_in_view(phone)
            fill_the_book(phone)
            one_finger_scrolls_to_the_last_sketch(phone)
            no_touch_zooms_anywhere(phone)
        finally:
            phone.browser.terminate()
            phone.browser.wait()


if __name__ == "__main__":
    main()
