#!/usr/bin/env python3
"""Works the sentence's field as a page test can't: by an input method, and the browser's Undo."""
import json
import random
import sys

sys.dont_write_bytecode = True
from chromium import FIELD, drive

SAMPLE = "I would peel you an apple every day of my life"
UNDO, REDO = ".undoing button:first-child", ".undoing button:last-child"
ORNAMENT = "[role=tab]:nth-of-type(2)"


class Page:
    """A first visit."""

    def __init__(self, browser):
        self.browser = browser
        browser.open_page()

    def click(self, selector):
        self.browser.click_by_mouse(selector)

    def select(self, start, end):
        self.click(FIELD)
        self.browser.run("(s, a, b) => document.querySelector(s).setSelectionRange(a, b)",
                         FIELD, start, end)

    def type(self, text):
        for character in text:
            self.browser.press(character, 0, text=character)

    def write(self, text):
        self.select(0, 999)
        self.type(text) if text else self.browser.press("Backspace", 8)

    def put_in(self, text):
        """This finishes a word that's being composed, and otherwise is like a paste."""
        self.browser.call("Input.insertText", text=text)

    def compose(self, word, caret):
        self.browser.call("Input.imeSetComposition", text=word, selectionStart=caret,
                          selectionEnd=caret)

    def use_menu(self, command):
        self.browser.press("Unidentified", 0, commands=[command])

    def use_script(self, command):
        """An extension might do this. The page hears of it only when it has been done."""
        self.browser.run("command => document.execCommand(command)", command)

    def design(self):
        return json.loads(self.browser.run("() => localStorage.design"))

    def words(self):
        """What's in the field, which has to be what's kept."""
        words = self.browser.run("s => document.querySelector(s).value", FIELD)
        assert words == self.design()["message"], (words, self.design())
        return words

    def state(self):
        is_disabled = "s => document.querySelector(s).disabled"
        return self.words(), self.design(), [self.browser.run(is_disabled, s) for s in [UNDO, REDO]]


def undo_after_the_button(page, use_command):
    page.write("I love you")
    page.write("")
    page.click(UNDO)
    page.click(FIELD)
    use_command(page, "undo")
    assert page.words() == "I love you", page.words()


def undo_with_nothing_to_undo(page, use_command):
    page.write("I love you")
    page.click(UNDO)
    page.click(FIELD)
    use_command(page, "undo")
    assert page.words() == SAMPLE and page.design()["pared"] == 0.55, page.design()
    page.click(REDO)
    assert page.words() == "I love you", page.words()


def commands_change_nothing(page, seed):
    """Whatever has gone before, and wherever the focus is."""
    draw = random.Random(seed)
    deeds = [
        lambda: page.write(draw.choice(["", "Hi", "I love you"])),
        lambda: (page.select(1, 1), page.type("oh")),
        lambda: page.click(UNDO),
        lambda: page.click(REDO),
    ]

    page.write("Hello")
    for turn in range(12):
        draw.choice(deeds)()
        page.click(draw.choice([FIELD, "h1"]))
        before = page.state()
        use_command = draw.choice([page.use_menu, page.use_script])
        use_command(draw.choice(["undo", "redo"]))
        assert page.state() == before, (seed, turn, before, page.state())


def leave_a_word_unfinished(page, leave):
    old = "a" * 228 + " love Mum"
    page.select(0, 999)
    page.put_in(old)
    page.select(0, 0)
    for caret in [7, 1]:
        page.compose("darling", caret)
    leave(page)
    assert page.words() == "dar" + old, page.words()


def go_on_after_a_key_elsewhere(page):
    """Chromium keeps the word open meanwhile."""
    old = "a" * 228 + " love Mum"
    page.select(0, 999)
    page.put_in(old)
    page.select(0, 0)
    page.compose("d", 1)
    page.select(999, 999)
    page.type("!")
    page.compose("darling", 1)
    page.click(ORNAMENT)
    assert page.words() == f"d{old}!", page.words()


def units(text):
    """Its length as the browser counts it."""
    return len(text.encode("utf-16-le")) // 2


def only_the_new_word_is_trimmed(page, seed):
    """Wherever it's composed, wherever the caret goes, and however it's left.

    There are few letters, so that the word often looks like what's beside it.
    """
    draw = random.Random(seed)
    letters = lambda count: "".join(draw.choices("ab 愛🍎", k=count))
    for turn in range(10):
        room, selected = draw.choice([0, 1, 3, 9]), letters(draw.choice([0, 0, 2]))
        rest = 240 - room - len(selected)
        before = letters(draw.choice([0, 1, 100, rest]))
        after = letters(rest - len(before))
        page.select(0, 999)
        page.put_in(before + selected + after)
        page.select(units(before), units(before + selected))
        for _ in range(3):
            word = letters(draw.randint(1, 8))
            page.compose(word, units(word[:draw.randint(0, len(word))]))
            expected = before + word[:room + len(selected)] + after
            assert page.design()["message"] == expected, (seed, turn, word)

        match draw.choice(["finish", "click", "tab", "undo", "reload", "type at the end"]):
            case "finish":
                page.put_in(word)
            case "click":
                page.click("h1")
            case "tab":
                page.browser.press("Tab", 9)
            case "undo":
                page.use_menu("undo")
                page.click("h1")
            case "reload":
                page.browser.load()
            case "type at the end":
                page.select(999, 999)
                page.type("x")
                page.click("h1")
                expected = (expected + "x")[:240]
        assert page.words() == expected, (seed, turn, word)


def check_all(browser, _):
    browser.call("Emulation.setFocusEmulationEnabled", enabled=True)
    for use_command in [Page.use_menu, Page.use_script]:
        undo_after_the_button(Page(browser), use_command)
        undo_with_nothing_to_undo(Page(browser), use_command)
    for seed in range(6):
        commands_change_nothing(Page(browser), seed)
    for leave in [lambda page: page.click(ORNAMENT), lambda page: page.browser.load()]:
        leave_a_word_unfinished(Page(browser), leave)
    go_on_after_a_key_elsewhere(Page(browser))
    for seed in range(5):
        only_the_new_word_is_trimmed(Page(browser), seed)


drive(check_all)
