"""Proposals that several scripts send."""

STEADY = {
    "well": {"x": 0, "y": 0},
    "rate_m3_per_day": 1000,
    "duration_days": 100,
    "transmissivity_m2_per_day": 250,
    "storage": 0.001,
}


def at_x(x, kind="barrier"):
    return {"kind": kind, "through": {"x": x, "y": 0}, "bearing_deg": 0}


def at_y(y):
    return {"kind": "barrier", "through": {"x": 0, "y": y}, "bearing_deg": 90}
