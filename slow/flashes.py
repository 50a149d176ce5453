#!/usr/bin/env python3
"""Films a relight, the way back and three changes of valley with reduced motion, and counts each
spot's flashes.

It reads screenshots, so the words count too. To film less, pass the seconds of the first two parts,
as in `slow/flashes.py 12 5`.
"""
import multiprocessing
import subprocess
import sys

sys.dont_write_bytecode = True
from legibility import read_png

WIDTH, HEIGHT, FRAMES_A_SECOND = 400, 240, 20

# Every second pixel of every second row is watched.
SPACING = 2


def film(relit, dark):
    """Returns how many frames were saved."""
    counts = [relit * FRAMES_A_SECOND, (relit + dark) * FRAMES_A_SECOND]
    shoot = f'{{ tab.screenshot("film-{{k}}"); wait({1000 // FRAMES_A_SECOND}ms) }}'
    steps = [
        f'tab = enter_cave("/?valley=0"); tab.set_reduced_motion(true); tab.resize({WIDTH}, {HEIGHT})',
        'tab.click("Valleys"); tab.click("A new valley"); wait(500ms)',
        f'tab.click("Put out the lamp"); linger(tab, 30m); tab.set_frame_rate({FRAMES_A_SECOND})',
        f'tab.click("Light the lamp"); for k in 0..{counts[0]} {shoot}',
        f'tab.click("Put out the lamp"); for k in {counts[0]}..{counts[1]} {shoot}',
    ]
    for move, frames in [("back", 5), ("forward", 5), ("back", 2 * FRAMES_A_SECOND)]:
        counts.append(counts[-1] + frames)
        steps.append(f"tab.{move}(); for k in {counts[-2]}..{counts[-1]} {shoot}")
    done = subprocess.run(
        ["stet", "eval", "site/src/reduced_motion.tests", "--for", "60m"],
        input="; ".join(steps) + "\n", capture_output=True, text=True,
    )
    assert done.returncode == 0 and "=> ok" in done.stdout, done.stdout + done.stderr[-2000:]
    return counts[-1]


def levels_in(frame):
    rows, channels = read_png(f"tmp/screenshots/film-{frame}.png")
    starts = range(0, WIDTH * channels, SPACING * channels)
    return bytes(sum(row[at:at + 3]) // 3 for row in rows[::SPACING] for at in starts)


def worst_second(levels):
    """Returns the most flashes in any second, and the frame at which that second ends."""
    swings, is_rising, low, high, worst = [], None, levels[0], levels[0], (0, 0)
    for frame, level in enumerate(levels):
        low, high = min(low, level), max(high, level)
        if (is_rising is not True and level - low > 25) or (is_rising is not False and high - level > 25):
            is_rising, low, high = level == high, level, level
            swings = [swing for swing in swings if swing > frame - FRAMES_A_SECOND] + [frame]
            worst = max(worst, (len(swings) // 2, frame))
    return worst


def main(relit="15", dark="60"):
    with multiprocessing.Pool() as pool:
        frames = pool.map(levels_in, range(film(int(relit), int(dark))))
        spots = pool.map(worst_second, map(bytes, zip(*frames)), 100)
    for (flashes, frame), spot in sorted(zip(spots, range(len(spots))), reverse=True)[:10]:
        y, x = (SPACING * place for place in divmod(spot, WIDTH // SPACING))
        print(f"{flashes} flashes at {x}, {y} in the second up to {frame / FRAMES_A_SECOND} s")
    too_many = sum(flashes > 3 for flashes, _ in spots)
    print(f"{too_many} of {len(spots)} spots flash more than three times in a second")
    return 1 if too_many else 0


if __name__ == "__main__":
    sys.exit(main(*sys.argv[1:]))
