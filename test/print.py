#!/usr/bin/env -S python3 -B
"""Browsers print no backgrounds unless they're told to, so a mark that's only one has to say so."""
import tempfile
from chromium import open_page, serve

LOST_MARKS = """
  [...document.querySelectorAll('.sheet span:empty')].filter(mark => {
    const style = getComputedStyle(mark)
    const is_filled = style.backgroundImage != 'none' || style.backgroundColor != 'rgba(0, 0, 0, 0)'
    return mark.checkVisibility() && is_filled && style.printColorAdjust != 'exact'
  }).map(mark => mark.className)
"""

with tempfile.TemporaryDirectory(ignore_cleanup_errors=True) as profile:
    with open_page(serve(), profile) as page:
        page.call("Emulation.setEmulatedMedia", media="print")
        for tab, content in [
            ("Findings", ".finding"),
            ("Dates", ".track .window"),
            ("Contacts", "[aria-label=Contacts] td"),
            ("Samples", "[aria-label=Samples] td"),
        ]:
            page.click(tab)
            page.wait_for(f"document.querySelector('{content}') != null", True)
            lost = page.value(LOST_MARKS)
            assert lost == [], f"These marks under {tab} wouldn't be printed: {lost}"
