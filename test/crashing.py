"""What crash.py and crash_address.py share: killing Chromium in mid-play, and starting it again."""
import contextlib
import shutil
import time

from chromium import new_profile, open_tab


@contextlib.contextmanager
def crash(written, lost):
    """Plays both parts, kills Chromium, and gives its profile. localStorage has only the first."""
    with new_profile() as profile:
        with open_tab(profile) as tab:
            written(tab)
            # Chromium writes localStorage five seconds after its first change, and then not for a minute.
            time.sleep(7)
            lost(tab)
            # This lets the last save reach IndexedDB, from which Stet puts it back.
            time.sleep(5)

        yield profile


@contextlib.contextmanager
def reopen(crashed):
    """A tab with a copy of the profile, so that one crash can be reopened in several ways."""
    with new_profile() as profile:
        shutil.copytree(crashed, profile, symlinks=True, dirs_exist_ok=True)
        with open_tab(profile) as tab:
            yield tab


# After the first of these a crash leaves an old diary in localStorage, and after the second none.
def start_fair_one(tab):
    tab.visit("/?fair=1")
    tab.deal("L")


def only_turn_sound_off(tab):
    tab.visit("/")
    tab.click("[aria-label='Turn the sound off']")
