# Several tabs of one Chromium. Each has its own process, and so hears of the others' saves late.
import contextlib
import json
import sys
import traceback

from .chromium import open_browser, press, see, until

# The way between stops takes no time, and the rain is drawn seldom.
HURRY = """{
  const later = setTimeout
  setTimeout = (run, ms, ...rest) => later(run, ms > 1700 && ms <= 1800 ? 1 : ms, ...rest)
  requestAnimationFrame = run => later(() => run(performance.now()), 1000)
}"""

FILL = """
  for (let size = 1 << 22; size > 0; size >>= 1) {
    try { localStorage.filler = (localStorage.filler ?? '') + 'x'.repeat(size) } catch {}
  }"""


def saved_walk(seed):
    stops = [{"background": "alley" if at % 5 else "plain", "seed": seed, "level": 55} for at in range(11)]
    return {"target": 50, "stops": stops}


# `counts` has each one's name and number of walks. Every seed in her walks is 100,000 more than her id.
def household(counts):
    return {"walkers": [
        {"id": id, "name": name, "notebook": {
            "walks": [saved_walk(100_000 + id) for _ in range(count)], "damaged_count": 0, "is_unreadable": False}}
        for id, (name, count) in enumerate(counts.items())]}


class Tab:
    def __init__(self, browser, address, context):
        self.browser, self.session = browser, {}
        target = self.call("Target.createTarget", url="about:blank", newWindow=True, browserContextId=context)
        self.session = self.call("Target.attachToTarget", targetId=target["targetId"], flatten=True)
        self.call("Page.enable")
        self.call("Page.addScriptToEvaluateOnNewDocument", source=HURRY)
        self.call("Page.navigate", url=address)
        see(self, "Borrow a coal")

    def call(self, method, **params):
        self.browser.tab = self.session
        return self.browser.call(method, **params)

    def evaluate(self, expression):
        return self.call("Runtime.evaluate", expression=expression, returnByValue=True)["result"].get("value")

    def reload(self):
        self.evaluate("document.body.remove()")
        self.call("Page.reload")
        see(self, "Borrow a coal")

    def texts(self, selector):
        return self.evaluate(f"[...document.querySelectorAll('{selector}')].map(it => it.textContent)")

    def open_walkers(self):
        if not self.texts(".choice"):
            press(self, "Walker:")
            until("the walkers are listed", lambda: self.texts(".choice"))

    def press_in_list(self, label):
        self.open_walkers()
        until(f"{label} is pressed", lambda: self.evaluate(f"!document.querySelector('[aria-label=\"{label}\"]').click()"))

    def submit(self, field, text):
        until(f"{text} is typed", lambda: self.evaluate(f"!document.querySelector('{field}').focus()"))
        self.evaluate("document.activeElement.select()")
        self.call("Input.insertText", text=text)
        self.evaluate("document.activeElement.form.requestSubmit()")

    def choose(self, name):
        self.press_in_list(f"Choose {name}")
        until(f"{name} is chosen", lambda: self.texts(".who bdi") == [name] and not self.texts(".choice"))

    def add(self, name):
        self.open_walkers()
        self.submit("[placeholder=Name]", name)
        self.expect_listed(name)

    def rename(self, name, new_name):
        self.press_in_list(f"Rename {name}")
        self.submit('[aria-label="New name"]', new_name)
        self.expect_listed(new_name)

    def expect_listed(self, name):
        until(f"{name} is listed", lambda: name in self.counts() or self.texts(".refusal"))
        assert self.texts(".refusal") == [], f"{name} was refused"

    def remove(self, name):
        self.press_in_list(f"Remove {name}")
        press(self, "Remove", within="dialog.confirm")
        until("the question has gone", lambda: not self.texts("dialog.confirm"))
        assert self.texts(".refusal") == [], f"removing {name} was refused"

    def erase_everyone(self):
        self.open_walkers()
        press(self, "Erase everyone", within="dialog")
        press(self, "Erase", within="dialog.confirm")
        until("the question has gone", lambda: not self.texts("dialog.confirm"))

    def walk_to_stop(self, number):
        if self.texts(".choice"):
            press(self, "Close", within="dialog")
        press(self, "Walk again" if self.texts(".doorstep") else "Borrow a coal")
        for button in ["I’ll remember it"] + (number - 1) * ["That’s the glow"]:
            press(self, button)
        see(self, f"Stop {number} of 11")

    # This gives the heading of her results, such as "Your eyes, after 2 walks".
    def finish_walk(self):
        self.walk_to_stop(11)
        for button in ["That’s the glow", "Line them up"]:
            press(self, button)
        see(self, "Your eyes, after")
        return self.texts(".notebook h3")[0]

    # This returns at once. The tab hears nothing for a second, and then of each write in turn.
    def hold_up(self):
        self.browser.tab = self.session
        self.browser.send("Runtime.evaluate", expression="for (const end = Date.now() + 1000; Date.now() < end;);")

    def stored_text(self):
        return self.evaluate("[localStorage, sessionStorage].flatMap(Object.entries).filter(([key]) => key != 'filler').join()")

    def counts(self):
        self.open_walkers()
        return {row.split()[0]: int(row.split()[1]) for row in self.texts(".choice")}


# A browser profile of its own.
class Profile:
    def __init__(self, browser, address):
        self.browser, self.address, self.tabs = browser, address, []
        self.context = browser.call("Target.createBrowserContext")["browserContextId"]

    def open_tab(self):
        self.tabs.append(Tab(self.browser, self.address, self.context))
        return self.tabs[-1]

    # Each tab has one of these walkers chosen.
    def open_tabs(self, saved, *names):
        self.open_tab().evaluate(f"localStorage.notebook = {json.dumps(json.dumps(saved, separators=(',', ':')))}")
        self.tabs[0].reload()
        for at, name in enumerate(names):
            (self.open_tab() if at > 0 else self.tabs[0]).choose(name)
        return list(self.tabs)

    # People are slower than this script, so it waits until every tab has heard of the last step.
    def settle(self):
        sizes = "Object.entries(localStorage).map(([key, text]) => `${key} ${text.length}`).sort().join()"
        until("every tab has heard", lambda: len({tab.evaluate(sizes) for tab in self.tabs + self.tabs}) == 1)

    def fill_storage(self):
        self.settle()
        self.tabs[0].evaluate(FILL)
        self.settle()

    # Two tabs that write at once can overfill storage, so this tries the room that it has made.
    def make_room(self, characters=1 << 20):
        self.tabs[0].evaluate(f"""
          for (let fits = false; !fits;) {{
            try {{ localStorage.room = 'x'.repeat({characters}); fits = true }}
            catch {{ localStorage.filler = localStorage.filler.slice({max(characters // 4, 200)}) }}
          }}
          localStorage.removeItem('room')""")
        self.settle()

    # Every open tab has five seconds to show these, and then a freshly loaded page has to.
    def expect_in_the_end(self, counts):
        with contextlib.suppress(AssertionError):
            until("they agree", lambda: all(tab.counts() == counts for tab in self.tabs), seconds=5)
        self.settle()
        self.open_tab()
        for tab in self.tabs:
            shown = tab.counts()
            assert shown == counts, f"a tab has {shown.items() - counts.items()} for {counts.items() - shown.items()}"

    def close(self):
        self.browser.tab = {}
        self.browser.call("Target.disposeBrowserContext", browserContextId=self.context)


# Each case gets a new profile. All of them are tried, even after one has failed.
def run_cases(*cases):
    failures = []
    with open_browser() as (browser, address):
        for case in cases:
            with contextlib.closing(Profile(browser, address)) as profile:
                try:
                    case(profile)
                except AssertionError:
                    failures.append(f"{case.__name__}:\n{traceback.format_exc()}")
    sys.exit("\n".join(failures) or 0)
