#!/usr/bin/env python3
"""Runs the built server on the schedules that are too much work for a scene."""
from support.rig import serving
from support.samples import at_x, at_y
from support.scheduling import (
    BASIN, BUSIEST, SEASONS, expect_cut, expect_figures, fortnight_in_a_valley, seasons_in_a_basin, submit,
)


def sealed_basin_never_recovers(server):
    check = submit(server, [(100, 2500)], 1, 2, [at_x(300), at_x(-600), at_y(600), at_y(-600)])
    assert check["verdict"] == "over_limit"
    expect_figures(check, 0, drawdown_m=4.4392, worst_day=100, days_over_limit=3732, first_day_over_limit=19)
    expect_figures(check, 1, drawdown_m=2.3148, days_over_limit=3636, first_day_over_limit=115)
    expect_figures(check, 0, drawdown_without_boundaries_m=3.2133)
    expect_figures(check, 1, drawdown_without_boundaries_m=0.8712)


def thirty_years_by_the_month(server):
    months = [(30, 100 * month) for month in range(1, 13)]
    check = submit(server, months, 30, 200)
    expect_figures(check, 0, drawdown_m=2.4509, worst_day=10800, first_day_over_limit=1431)
    expect_figures(check, 1, drawdown_m=1.2869, worst_day=10807)

    check = submit(server, months, 30, 200, [at_x(300), at_y(600)])
    expect_figures(check, 0, drawdown_m=5.2549, worst_day=10800)
    expect_figures(check, 1, drawdown_m=3.9157, worst_day=10811)

    check = submit(server, months, 30, 50, [at_x(300), at_x(-600, "recharge")])
    expect_figures(check, 0, drawdown_m=2.1212, days_over_limit=744, first_day_over_limit=343)
    expect_figures(check, 0, drawdown_without_boundaries_m=2.4509)
    expect_figures(check, 1, drawdown_m=0.5064, drawdown_without_boundaries_m=1.2869)


def narrow_basin_fits_few_neighbors(server):
    narrow = [at_x(50), at_x(-50), at_y(1500), at_y(-1500)]
    check = submit(server, *SEASONS, 9, narrow, first_wells=[])
    assert check["verdict"] == "over_limit"
    expect_figures(check, 0, drawdown_m=12.8728, worst_day=10705)
    assert submit(server, *SEASONS, 10, narrow, expected=422, first_wells=[])["error"] == "schedule_too_large"


def largest_schedules(server):
    """The numbers of wells come from the count of steps in NOTES.md."""
    longest = [(36_500, 100)], 1
    submit(server, *longest, 2816)
    assert submit(server, *longest, 2817, expected=422)["error"] == "schedule_too_large"
    submit(server, *BUSIEST, 2)  # slow/busiest.py sends this with the 30 wells that fit.
    assert submit(server, *BUSIEST, 31, expected=422)["error"] == "schedule_too_large"
    submit(server, *SEASONS, 120, BASIN)
    assert submit(server, *SEASONS, 121, BASIN, expected=422)["error"] == "schedule_too_large"

    # The most wells, and the most periods with their longest numbers.
    submit(server, [(120, 1400)], 1, 10_000)
    submit(server, [(60, 1234.5678901234567 + i) for i in range(600)], 1, 2)


def cut_schedules(server):
    """The most wells, and the most periods. slow/busiest.py cuts the schedules with the most work."""
    for periods, well_count in [([(120, 1400)], 10_000), ([(60, 1234.5678901234567 + i) for i in range(600)], 2)]:
        expect_cut(server, periods, 1, well_count)


with serving() as server:
    sealed_basin_never_recovers(server)
    thirty_years_by_the_month(server)
    seasons_in_a_basin(server)
    narrow_basin_fits_few_neighbors(server)
    fortnight_in_a_valley(server)
    largest_schedules(server)
    cut_schedules(server)
