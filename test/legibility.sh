#!/bin/sh
# All of slow/legibility.py's cases take over a minute, so the gate tries two of its six windows.
exec slow/legibility.py 700x640,380x420
