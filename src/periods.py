"""Validates dates and divides periods for periods.stet, using Python's calendar."""
from __future__ import annotations

import calendar
import datetime
import re

from stet import MonthPart, Period

EPOCH = datetime.date(1970, 1, 1).toordinal()

# date.fromisoformat would also accept 20260105 and 2026-W02-1.
DATE = re.compile(r"(\d{4})-(\d{2})-(\d{2})", re.ASCII)


def day_number(date: str) -> int | None:
    match = DATE.fullmatch(date)
    if match is None:
        return None

    year, month, day = map(int, match.groups())
    if year < datetime.MINYEAR or not 1 <= month <= 12:
        return None

    _, month_length = calendar.monthrange(year, month)
    if not 1 <= day <= month_length:
        return None

    return datetime.date(year, month, day).toordinal() - EPOCH


def divide_by_month(period: Period) -> list[MonthPart]:
    parts = []
    start = period.start
    while start < period.end:
        first = datetime.date.fromordinal(start + EPOCH)
        _, month_length = calendar.monthrange(first.year, first.month)
        end = min(start + month_length - first.day + 1, period.end)
        parts.append(MonthPart(Period(start, end), first.month, month_length))
        start = end
    return parts
