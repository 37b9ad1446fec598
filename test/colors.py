"""The program's model of printing, and its CIELAB in tenths of ΔE, written plainly."""
import functools


def rgb(text):
    return tuple(bytes.fromhex(text[1:]))


def printed(beneath, ink, coverage):
    opacity, whole = ink["opacity"], 255 * 25500
    return tuple(
        (coverage * own * (255 * opacity + (100 - opacity) * under)
         + (255 - coverage) * under * 25500 + whole // 2) // whole
        for under, own in zip(beneath, rgb(ink["color"]))
    )


@functools.cache
def lab(color):
    shares = [value / 255 for value in color]
    light = [round(65535 * (v / 12.92 if v <= 0.04045 else ((v + 0.055) / 1.055) ** 2.4)) for v in shares]

    def response(*weights):
        t = ((sum(w * v for w, v in zip(weights, light)) + 32768) >> 16) / 65535
        return round(65535 * (t ** (1 / 3) if t > 216 / 24389 else (t * 24389 / 27 + 16) / 116))

    x, y, z = response(28439, 24655, 12442), response(13938, 46868, 4730), response(1164, 7174, 57198)
    return (((1160 * y + 32768) >> 16) - 160, (5000 * (x - y) + 32768) >> 16, (2000 * (y - z) + 32768) >> 16)
