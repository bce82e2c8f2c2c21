"""Sends schedules, and has those that both test/ and slow/ try."""
from .samples import at_x, at_y

TWO_WELLS = [{"id": "W-17", "x": 100, "y": 0}, {"id": "W-23", "x": -300, "y": 400}]
BASIN = [at_x(1000), at_x(-1000), at_y(1000), at_y(-1000)]

# Each of these is a schedule's periods and its cycles. The busiest's rate changes on each of 36,500 days.
SEASONS = [(120, 100), (245, 0)], 30
BUSIEST = [(1, 100), (1, 0.5)] * 250, 73


def submit(server, periods, cycles, well_count, boundaries=(), expected=201, first_wells=TWO_WELLS, **fields):
    """Each period is its days and its rate. After the first wells come those at (1, 10), (2, 10) and so on."""
    row = [{"id": str(i), "x": 1 + i % 250, "y": 10} for i in range(well_count - len(first_wells))]
    server.registry.list(first_wells + row)
    proposal = {
        "well": {"x": 0, "y": 0},
        "schedule": [{"days": days, "rate_m3_per_day": rate} for days, rate in periods],
        "cycles": cycles,
        "transmissivity_m2_per_day": 250,
        "storage": 0.1,
        "boundaries": boundaries,
    }
    check = server.submit(proposal | fields, expected)
    assert expected != 201 or len(check["neighbors"]) == well_count
    return check


def expect_figures(check, index, **figures):
    neighbor = check["neighbors"][index]
    assert all(abs(neighbor[name] - value) <= 0.0001 for name, value in figures.items()), neighbor


def expect_cut(server, periods, cycles, well_count, boundaries=()):
    check = submit(server, periods, cycles, well_count, boundaries, cut_to_fit=True)
    assert check["verdict"] == "within_limit"
    assert check["cut_from_m3_per_day"] == max(rate for _, rate in periods)
    rate = max(period["rate_m3_per_day"] for period in check["proposal"]["schedule"])
    worst_m = max(neighbor["drawdown_m"] for neighbor in check["neighbors"])
    assert rate == int(rate) and worst_m <= 2 < worst_m * (rate + 1) / rate


def seasons_in_a_basin(server):
    check = submit(server, *SEASONS, 20, BASIN)
    assert check["verdict"] == "within_limit"
    expect_figures(check, 0, drawdown_m=1.0054, worst_day=10705)
    expect_figures(check, 1, drawdown_m=0.9119, worst_day=10715)
    expect_figures(check, 2, drawdown_m=1.1514, worst_day=10705)


def fortnight_in_a_valley(server):
    check = submit(server, [(14, 100)], 1, 20, [at_x(450), at_x(-450)], transmissivity_m2_per_day=1000, storage=0.0001)
    assert check["verdict"] == "within_limit"
    for index, drawdown_m in enumerate([0.7478, 0.7192, 0.7840]):
        expect_figures(check, index, drawdown_m=drawdown_m, worst_day=14)
