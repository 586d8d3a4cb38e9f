#!/usr/bin/env python3
"""Runs the built program, $PROGRAM, on a very long history and on the largest numbers."""
import datetime
import json
import os
import subprocess

DAYS = int(os.environ.get("DAYS", 50_000))
MOST_PLAUSIBLE = 9 * 10**11 - 1


def date(day):
    return datetime.date.fromordinal(day + 1).isoformat()


def rebill(**fields):
    account = {"account": "large", "meter_digits": 12, **fields}
    return subprocess.run([os.environ["PROGRAM"]], input=json.dumps(account), capture_output=True, text=True)


def corrected_totals(result):
    assert result.returncode == 0, result.stderr
    *_, units, charge, _change = next(line for line in result.stdout.splitlines() if line.startswith("Rebilled")).split()
    return int(units), charge


def test_an_estimate_and_a_new_rate_every_day():
    readings = [{"date": date(day), "kind": "estimate" if day else "actual", "value": day} for day in range(DAYS)]
    readings.append({"date": date(DAYS), "kind": "actual", "value": 10 * DAYS})
    rates = [{"from": date(day), "unit_price": day % 7} for day in range(DAYS)]
    charge = sum(10 * rate["unit_price"] for rate in rates)
    assert corrected_totals(rebill(max_daily_units=20, rates=rates, readings=readings)) == (10 * DAYS, f"{charge}.00")


def most_units_over_the_whole_calendar(unit_price, **fields):
    return rebill(
        max_daily_units=300_000,
        seasonal_weights=[1_000_000] * 12,
        rates=[{"from": "0001-01-01", "unit_price": unit_price, "tiers": [{"above": 2**63 - 1, "unit_price": 0}]}],
        readings=[
            {"date": "0001-01-01", "kind": "actual", "value": 0},
            {"date": "5000-01-01", "kind": "estimate", "value": 2},
            {"date": "9999-12-31", "kind": "actual", "value": MOST_PLAUSIBLE},
        ],
        **fields,
    )


def test_the_largest_numbers():
    assert corrected_totals(most_units_over_the_whole_calendar(1)) == (MOST_PLAUSIBLE, f"{MOST_PLAUSIBLE}.00")
    result = most_units_over_the_whole_calendar(9 * 10**12)
    assert (result.returncode, result.stdout, result.stderr) == (2, "", "rebill: the charges are too large to add up\n")


def test_the_most_confirmed_units_on_a_new_meter_every_day():
    most = {"confirmed_units": 10**12}
    result = rebill(
        max_daily_units=0,
        rates=[{"from": date(0), "unit_price": 0.01}],
        readings=[{"date": date(0), "kind": "actual", "value": 0}, {"date": date(DAYS), "kind": "actual", "value": 0, **most}],
        replacements=[{"date": date(day), "old_final": 0, "new_initial": 0, "new_digits": 1, **most} for day in range(1, DAYS)],
    )
    assert corrected_totals(result) == (DAYS * 10**12, f"{DAYS * 10**10}.00")


def closing_lines(result):
    assert result.returncode == 0, result.stderr
    return result.stdout.split("\n\n")[-1].splitlines()


def test_write_offs_for_one_long_group_and_for_a_group_every_day():
    def unbilled(kind):
        readings = [{"date": date(day), "kind": kind, "value": day, "charged": 0} for day in range(DAYS + 1)]
        readings[0]["kind"] = readings[-1]["kind"] = "actual"
        limit = {"months": 120, "rebill_date": "9999-12-31"}
        return rebill(max_daily_units=1, rates=[{"from": date(0), "unit_price": 1}], readings=readings, back_billing=limit)

    assert closing_lines(unbilled("estimate")) == [f"Written off: {DAYS}.00 for {date(0)} to {date(DAYS - 1)}", "No adjustment."]
    daily = [f"Written off: 1.00 for {date(day)} to {date(day)}" for day in range(DAYS)]
    assert closing_lines(unbilled("actual")) == daily + ["No adjustment."]


def test_the_largest_write_off():
    price = 100_000
    result = most_units_over_the_whole_calendar(price, back_billing={"months": 1, "rebill_date": "9999-12-31"})
    days, first_days = datetime.date.max.toordinal() - 1, datetime.date(5000, 1, 1).toordinal() - 1
    first_units = MOST_PLAUSIBLE * first_days // days
    late_units = (MOST_PLAUSIBLE - first_units) * (days - first_days - 31) // (days - first_days)
    amount = f"{(first_units - 2 + late_units) * price}.00"
    assert closing_lines(result) == [f"Written off: {amount} for 0001-01-01 to 9999-11-29", f"Credit to the customer: {amount}"]


def every_other_day():
    return [{"first_day": date(day), "last_day": date(day)} for day in range(1, DAYS, 2)]


def test_a_vacancy_every_other_day_in_daily_bills_and_in_one():
    units = 10 * len(range(0, DAYS, 2))
    rates = [{"from": date(day), "unit_price": 9 if day % 2 else 1} for day in range(DAYS)]
    first, last = {"date": date(0), "kind": "actual", "value": 0}, {"date": date(DAYS), "kind": "actual", "value": units}
    for estimates in [{"date": date(day), "kind": "estimate", "value": day} for day in range(1, DAYS)], []:
        result = rebill(max_daily_units=20, rates=rates, readings=[first, *estimates, last], vacancies=every_other_day())
        assert corrected_totals(result) == (units, f"{units}.00")


def test_the_whole_calendar_vacant():
    result = most_units_over_the_whole_calendar(1, vacancies=[{"first_day": "0001-01-01", "last_day": "9999-12-31"}])
    assert corrected_totals(result) == (MOST_PLAUSIBLE, f"{MOST_PLAUSIBLE}.00")


def count_holds(reason, **fields):
    result = rebill(max_daily_units=20, rates=[{"from": date(0), "unit_price": 1}], **fields)
    assert result.returncode == 1, result.stderr
    return sum(line.endswith(reason) for line in result.stdout.splitlines())


def read_daily(kind, value):
    """An actual reading of 0, and then one of this kind on each day."""
    later = [{"date": date(day), "kind": kind, "value": value(day)} for day in range(1, DAYS + 1)]
    return [{"date": date(0), "kind": "actual", "value": 0}, *later]


def test_a_hold_every_day():
    assert count_holds("could be a step back", readings=read_daily("estimate", lambda day: 10**12 - day)) == DAYS
    assert count_holds("an earlier hold is settled", readings=read_daily("actual", lambda day: 10**11 + day)) == DAYS - 1
    every_second = read_daily("actual", lambda day: 20 * day)[::2]
    assert count_holds("the occupied days", readings=every_second, vacancies=every_other_day()) == DAYS // 2
    swaps = [{"date": date(day), "old_final": 1, "new_initial": 0, "new_digits": 12} for day in range(1, DAYS + 1)]
    assert count_holds("of the old meter", readings=read_daily("estimate", lambda day: 1), replacements=swaps) == 1
    read = read_daily("estimate", lambda day: 1)
    read[-1]["kind"] = "actual"
    assert count_holds("of the old meter", readings=read, replacements=swaps) == DAYS - 1


def test_a_write_off_that_divides_a_bill_with_a_new_rate_every_day():
    rates = [{"from": date(day), "unit_price": 1, "tiers": [{"above": 0, "unit_price": 2}]} for day in range(DAYS)]
    first, *_, last = read_daily("actual", lambda day: 10 * day)
    limit = {"months": 120, "rebill_date": last["date"]}
    written_off, _ = closing_lines(rebill(max_daily_units=20, rates=rates, readings=[first, last], back_billing=limit))
    late_days = datetime.date.fromisoformat(written_off.split()[-1]).toordinal()
    assert written_off.startswith(f"Written off: {20 * late_days}.00 for {date(0)} to ")


test_an_estimate_and_a_new_rate_every_day()
test_the_largest_numbers()
test_the_most_confirmed_units_on_a_new_meter_every_day()
test_write_offs_for_one_long_group_and_for_a_group_every_day()
test_the_largest_write_off()
test_a_vacancy_every_other_day_in_daily_bills_and_in_one()
test_the_whole_calendar_vacant()
test_a_hold_every_day()
test_a_write_off_that_divides_a_bill_with_a_new_rate_every_day()
