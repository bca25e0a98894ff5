#!/usr/bin/env -S python3 -B
"""A browser that's killed still has all that was done up to a few seconds before."""
import tempfile, time
from chromium import open_page, serve

DEPOSITS = "document.querySelectorAll('.swatch').length"

address = serve()
with tempfile.TemporaryDirectory(ignore_cleanup_errors=True) as profile:
    with open_page(address, profile) as page:
        count = page.value(DEPOSITS)

        # Chromium writes the first changes to disk after five seconds, and then waits a minute.
        for _ in range(8):
            page.click("New pit")
            count += 1
            page.wait_for(DEPOSITS, count)
            time.sleep(1)
        time.sleep(8)

    with open_page(address, profile) as page:
        page.wait_for(DEPOSITS, count)
