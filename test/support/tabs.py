# The game in tabs of one Chromium. Each has its own process, and so hears of the others' saves late.
import contextlib
import json
import sys
import traceback

from .chromium import open_browser, until
from .samples import as_saved

# The way between stops takes no time, and the rain is drawn seldom.
HURRY = """{
  const later = setTimeout
  setTimeout = (run, ms, ...rest) => later(run, ms > 1700 && ms <= 1800 ? 1 : ms, ...rest)
  requestAnimationFrame = run => later(() => run(performance.now()), 1000)
}"""

FILL = """
  for (let size = 1 << 22; size > 0; size >>= 1) {
    try { localStorage.filler = (localStorage.filler ?? '') + 'x'.repeat(size) } catch {}
  }"""


class Tab:
    def __init__(self, browser, address, context, is_hurried):
        target = browser.call("Target.createTarget", url="about:blank", newWindow=True, browserContextId=context)
        self.browser = browser
        self.session = browser.call("Target.attachToTarget", targetId=target["targetId"], flatten=True)
        self.call("Page.enable")
        if is_hurried:
            self.call("Page.addScriptToEvaluateOnNewDocument", source=HURRY)
        self.call("Page.navigate", url=address)
        self.see("Borrow a coal")

    def call(self, method, **params):
        return self.browser.call(method, self.session, **params)

    def evaluate(self, expression):
        return self.call("Runtime.evaluate", expression=expression, returnByValue=True)["result"].get("value")

    def screenshot(self):
        return self.call("Page.captureScreenshot")["data"]

    def resize(self, width, height):
        self.call("Emulation.setDeviceMetricsOverride", width=width, height=height, deviceScaleFactor=1, mobile=False)

    def set_media(self, feature, value):
        self.call("Emulation.setEmulatedMedia", features=[{"name": feature, "value": value}])

    def press(self, label, within="body"):
        until(f"{label} is pressed", lambda: self.evaluate(f"""{{
          const controls = [...document.querySelectorAll('{within} :is(button:enabled, label)')]
          const control = controls.find(it => it.innerText.startsWith('{label}'))
          control?.click()
          control !== undefined
        }}"""))

    def shows(self, words):
        return words in (self.evaluate("document.body?.innerText") or "")

    def see(self, words):
        until(f"the page says {words}", lambda: self.shows(words))

    def reload(self):
        self.evaluate("document.body.remove()")
        self.call("Page.reload")
        self.see("Borrow a coal")

    def texts(self, selector):
        return self.evaluate(f"[...document.querySelectorAll('{selector}')].map(it => it.textContent)")

    def open_walkers(self):
        if not self.texts(".choice"):
            self.press("Walker:")
            until("the walkers are listed", lambda: self.texts(".choice"))

    def press_in_list(self, label):
        self.open_walkers()
        until(f"{label} is pressed", lambda: self.evaluate(f"!document.querySelector('[aria-label=\"{label}\"]').click()"))

    def submit(self, field, text):
        until(f"{text} is typed", lambda: self.evaluate(f"!document.querySelector('{field}').focus()"))
        self.evaluate("document.activeElement.select()")
        self.call("Input.insertText", text=text)
        self.evaluate("document.activeElement.form.requestSubmit()")

    def choose(self, name):
        self.press_in_list(f"Choose {name}")
        until(f"{name} is chosen", lambda: self.texts(".who bdi") == [name] and not self.texts(".choice"))

    def add(self, name):
        self.open_walkers()
        self.submit("[placeholder=Name]", name)
        self.expect_listed(name)

    def rename(self, name, new_name):
        self.press_in_list(f"Rename {name}")
        self.submit('[aria-label="New name"]', new_name)
        self.expect_listed(new_name)

    def expect_listed(self, name):
        until(f"{name} is listed", lambda: name in self.counts() or self.texts(".refusal"))
        assert self.texts(".refusal") == [], f"{name} was refused"

    def remove(self, name):
        self.press_in_list(f"Remove {name}")
        self.press("Remove", within="dialog.confirm")
        until("the question has gone", lambda: not self.texts("dialog.confirm"))
        assert self.texts(".refusal") == [], f"removing {name} was refused"

    def erase_everyone(self):
        self.open_walkers()
        self.press("Erase everyone", within="dialog")
        self.press("Erase", within="dialog.confirm")
        until("the question has gone", lambda: not self.texts("dialog.confirm"))

    def walk_to_stop(self, number):
        if self.texts(".choice"):
            self.press("Close", within="dialog")
        self.press("Walk again" if self.texts(".doorstep") else "Borrow a coal")
        for button in ["I’ll remember it"] + (number - 1) * ["That’s the glow"]:
            self.press(button)
        self.see(f"Stop {number} of 11")

    # This gives the heading of her results, such as "Your eyes, after 2 walks".
    def finish_walk(self):
        self.walk_to_stop(11)
        for button in ["That’s the glow", "Line them up"]:
            self.press(button)
        self.see("Your eyes, after")
        return self.texts(".notebook h3")[0]

    # This returns at once. The tab hears nothing for a second, and then of each write in turn.
    def hold_up(self):
        self.browser.send("Runtime.evaluate", self.session, expression="for (const end = Date.now() + 1000; Date.now() < end;);")

    def stored_text(self):
        return self.evaluate("[localStorage, sessionStorage].flatMap(Object.entries).filter(([key]) => key != 'filler').join()")

    def saved_walkers(self):
        return json.loads(self.evaluate("localStorage.notebook"))["walkers"]

    def counts(self):
        self.open_walkers()
        return {row.split()[0]: int(row.split()[1]) for row in self.texts(".choice")}


# A browser profile of its own.
class Profile:
    def __init__(self, browser, address):
        self.browser, self.address, self.tabs = browser, address, []
        self.context = browser.call("Target.createBrowserContext")["browserContextId"]

    def open_tab(self, is_hurried=True):
        self.tabs.append(Tab(self.browser, self.address, self.context, is_hurried))
        return self.tabs[-1]

    # `saved` is stored once, as JSON, and then the page is loaded afresh.
    def open_with_saved(self, saved, is_hurried=True):
        tab = self.open_tab(is_hurried)
        tab.evaluate(f"void (localStorage.notebook = {json.dumps(as_saved(saved))})")
        tab.reload()
        return tab

    # Each tab has one of these walkers chosen.
    def open_tabs(self, saved, *names):
        self.open_with_saved(saved)
        for at, name in enumerate(names):
            (self.open_tab() if at > 0 else self.tabs[0]).choose(name)
        return list(self.tabs)

    # People are slower than this script, so it waits until every tab has heard of the last step.
    def settle(self):
        sizes = "Object.entries(localStorage).map(([key, text]) => `${key} ${text.length}`).sort().join()"
        until("every tab has heard", lambda: len({tab.evaluate(sizes) for tab in self.tabs + self.tabs}) == 1)

    def fill_storage(self):
        self.settle()
        self.tabs[0].evaluate(FILL)
        self.settle()

    # Two tabs that write at once can overfill storage, so this tries the room that it has made.
    def make_room(self, characters=1 << 20):
        self.tabs[0].evaluate(f"""
          for (let fits = false; !fits;) {{
            try {{ localStorage.room = 'x'.repeat({characters}); fits = true }}
            catch {{ localStorage.filler = localStorage.filler.slice({max(characters // 4, 200)}) }}
          }}
          localStorage.removeItem('room')""")
        self.settle()

    # Every open tab has five seconds to show these, and then a freshly loaded page has to.
    def expect_in_the_end(self, counts):
        with contextlib.suppress(AssertionError):
            until("they agree", lambda: all(tab.counts() == counts for tab in self.tabs), seconds=5)
        self.settle()
        self.open_tab()
        for tab in self.tabs:
            shown = tab.counts()
            assert shown == counts, f"a tab has {shown.items() - counts.items()} for {counts.items() - shown.items()}"

    def close(self):
        self.browser.call("Target.disposeBrowserContext", browserContextId=self.context)


# Each case gets a new profile. All of them are tried, even after one has failed.
def run_cases(*cases):
    failures = []
    with open_browser() as (browser, address):
        for case in cases:
            with contextlib.closing(Profile(browser, address)) as profile:
                try:
                    case(profile)
                except AssertionError:
                    failures.append(f"{case.__name__}:\n{traceback.format_exc()}")
    sys.exit("\n".join(failures) or 0)
