// The exact rules for a write-off, which `assess` claims to follow, and then the harms that they
// rule out. Each function whose name begins with `exact_` specifies the one without it, in cents.
part of write_offs

spec fn Correction.exact_change(self) -> Int { @charge.units - @old_charge.units }

// Of a portion that starts before the cutoff, the days before it and their share of the units.
spec fn portion_before(whole: Portion, cutoff: Day, customer: Account) -> Portion {
  (start, end) = (whole.period.start, whole.period.end)
  Portion {
    period: Period { start, end: if start < cutoff < end { cutoff } else { end } },
    units: customer.profile().used_by(whole.units, start, end, cutoff),
  }
}

spec fn exact_price_of_earlier_days(customer: Account, used: Usage, cutoff: Day) -> Int {
  portions = used.corrected_portions(customer.vacant)
  begun = portions.filter(each => each.period.start < cutoff)
  earlier = begun.map(whole => portion_before(whole, cutoff, customer))
  customer.prices.exact_charge_at_averages(
    cutoff,
    earlier,
    used.period,
    portions,
    customer.profile(),
  )
}

// How much of the corrected charge is for days before the cutoff.
spec fn Correction.prorated_charge(self, cutoff: Day, customer: Account) -> Int {
  if @used.period.end <= cutoff { return @charge.units }
  if cutoff <= @used.period.start or @charge == 0 { return 0 }
  min(exact_price_of_earlier_days(customer, @used, cutoff), @charge.units)
}

// The same fraction of another amount, to the nearest cent.
spec fn Correction.exact_prorated(self, cents: Int, cutoff: Day, customer: Account) -> Int {
  claim if cents == @charge.units { result == @prorated_charge(cutoff, customer) }

  if @used.period.end <= cutoff { return cents }
  if @charge == 0 { return 0 }
  (2 * cents * @prorated_charge(cutoff, customer) + @charge.units).floor_div(2 * @charge.units)
}

spec fn changes_before(bills: [Correction], cutoff: Day, customer: Account) -> Int {
  bills.sum(bill => bill.exact_prorated(bill.exact_change(), cutoff, customer))
}

spec fn Group.bills(self) -> [Correction] { @earlier + [@catch_up] }

spec fn Group.total_change(self) -> Int { @bills().sum(bill => bill.exact_change()) }

// The groups have each bill up to the last catch-up bill once, in order, and each has just one
// catch-up bill.
spec fn are_groups_of(bills: [Correction], groups: [Group]) -> Bool {
  grouped = groups.flat_map(group => group.bills())
  grouped.size <= bills.size
    and identical(grouped, bills[..grouped.size])
    and every bill in bills[grouped.size..] { not bill.is_catch_up() }
    and every group in groups {
      group.catch_up.is_catch_up() and every bill in group.earlier { not bill.is_catch_up() }
    }
}

spec fn Group.exact_late_catch_up(self, cutoff: Day, customer: Account) -> Int {
  changes_before(@earlier, cutoff, customer) + @catch_up.prorated_charge(cutoff, customer)
}

spec fn Group.exact_late_rebill(self, cutoff: Day, customer: Account) -> Int {
  min(changes_before(@bills(), cutoff, customer), @total_change())
}

spec fn WriteOff.is_for(self, group: Group, limit: BackBilling, customer: Account) -> Bool {
  opaque
  (start, end) = (group.bills()[0].used.period.start, group.catch_up.used.period.end)
  (catch_up_cutoff, rebill_cutoff) = (limit.cutoff(end), limit.cutoff(limit.rebill_day))
  first = group.exact_late_catch_up(catch_up_cutoff, customer)
  second = group.exact_late_rebill(rebill_cutoff, customer)
  cutoff = if first >= second { catch_up_cutoff } else { rebill_cutoff }
  @amount.units == max(max(first, second), 0)
    and @customer_at_fault == (group.catch_up.used.reading.customer_at_fault == true)
    and @period.start == start
    and @period.end == max(min(cutoff, end), start)
}

// The bills that are taken for catch-up bills are those that end on an actual reading or have a
// replacement.
pub proof fn catch_up_bills_are_found(
  customer: Account,
  rebilled: [RebilledRun],
  at: Size,
  bill: Size,
  corrected: Correction,
) {
  require statement.is_rebilled(customer, rebilled),
    at < rebilled.size,
    bill < rebilled[at].bills.size
  require identical(corrected.used, rebilled[at].bills[bill].used)

  spec run = customer.runs[at]
  spec used = corrected.used
  claim corrected.is_catch_up()
    == (used.reading.kind == :actual or any each in 1..run.stretches.size {
      used.period.start < run.stretches[each].first().day <= used.period.end
    })

  all = rebilled[at].bills.map(each => each.used)
  prove used.fits_run(run, usage.total(all[..bill + 1]), customer.profile(), customer.limits)
  periods.cover_is_ordered(all.map(each => each.period), run.first().day, run.last().day)
  prove every stretch in run.stretches { stretch.first().day <= stretch.last().day }
  prove every later in 0..run.stretches.size {
    every earlier in 0..later {
      run.stretches[earlier].last().day <= run.stretches[later].first().day
    }
  }
}

// A run's corrected bills end with a catch-up bill. So each is in a group, and none spans a hold.
pub proof fn corrected_bills_reach_a_catch_up(
  customer: Account,
  rebilled: [RebilledRun],
  at: Size,
  bill: Size,
) {
  require statement.is_rebilled(customer, rebilled), at < rebilled.size

  spec bills = rebilled[at].bills

  require bill < bills.size, Correction.of(bills[bill]) is some(own) and not own.is_catch_up()

  claim bill + 1 < bills.size and bills[bill + 1].outcome is :corrected(_)

  run = customer.runs[at]
  all = bills.map(each => each.used)
  used = all[bill]
  prove used.fits_run(run, usage.total(all[..bill + 1]), customer.profile(), customer.limits)
  periods.cover_is_ordered(all.map(each => each.period), run.first().day, run.last().day)
  meter.stretches_are_ordered(run)
  prove run.bill_readings().has(used.reading)
  meter.bill_readings_are_actual_or_estimated(run)
  prove used.reading.kind == :estimate

  // The bill is on one meter, whose next real reading comes after it.
  prove every each in 1..run.stretches.size {
    run.stretches[each - 1].is_replaced_by(run.stretches[each])
  }

  prove run.stretches[run.stretches.size - 1].is_measured()
    or used.period.start < run.latest().first().day
  prove if run.latest().is_measured() {
    used.period.end < run.last().day
  } else {
    used.period.end < run.latest().first().day
  }

  prove any stretch in run.stretches {
    stretch.is_measured() and used.period.end < stretch.last().day
  }

  prove bill + 1 < bills.size
  prove all[bill + 1].period.start == used.period.end
}

// The final credit or charge is the total change less this, so nobody is left worse off.
pub proof fn write_offs_add_no_charge(late: [WriteOff]) {
  claim late.sum(each => each.written_off().units) >= 0
}

// After the write-off, the days before the catch-up's cutoff cost no more than the earlier bills
// charged for them.
pub proof fn old_days_cost_no_more(
  customer: Account,
  limit: BackBilling,
  group: Group,
  late: WriteOff,
) {
  require late.is_for(group, limit, customer), group.catch_up.used.reading.customer_at_fault != true

  spec cutoff = limit.cutoff(group.catch_up.used.reading.day)
  claim group.bills().sum(bill => bill.prorated_charge(cutoff, customer)) - late.written_off().units
    <= group.earlier.sum(bill => bill.exact_prorated(bill.old_charge.units, cutoff, customer))

  prove every bill in group.earlier {
    bill.prorated_charge(cutoff, customer)
      <= bill.exact_prorated(bill.exact_change(), cutoff, customer)
        + bill.exact_prorated(bill.old_charge.units, cutoff, customer)
  }
}

// A group that's wholly before the rebill's cutoff never brings a further charge.
pub proof fn old_group_brings_no_charge(
  customer: Account,
  limit: BackBilling,
  group: Group,
  late: WriteOff,
) {
  require late.is_for(group, limit, customer), group.catch_up.used.reading.customer_at_fault != true
  require every bill in group.bills() { bill.used.period.end <= limit.cutoff(limit.rebill_day) }
  claim group.bills().sum(bill => bill.charge.units) - late.written_off().units
    <= group.bills().sum(bill => bill.old_charge.units)
}
