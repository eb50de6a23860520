"""Follows each grant of leave through a career, either exactly or as payroll rounds it."""
import decimal
import heapq
import math
from dataclasses import dataclass, field
from datetime import date
from decimal import Decimal
from fractions import Fraction
from itertools import groupby

from stet import Action, Arithmetic, CapLoss, Cause, Counting, Entry, Journal, Movement, Rounding

DECIMAL_ROUNDING = {
    Rounding.half_up: decimal.ROUND_HALF_UP,
    Rounding.half_even: decimal.ROUND_HALF_EVEN,
    Rounding.down: decimal.ROUND_DOWN,
    Rounding.up: decimal.ROUND_UP,
}


def follow(policy, events, arithmetic):
    numbers = ExactNumbers(policy) if arithmetic == Arithmetic.exact else PayrollNumbers(policy)
    books = Books()

    # Payroll rounds its installments and nothing else, so sums keep every digit.
    with decimal.localcontext(prec=decimal.MAX_PREC):
        for day, todays in groupby(events, lambda event: event.date):
            books.expire(day)
            for event in todays:
                apply(event, policy, numbers, books)
            books.repay(day)
            if policy.cap is not None:
                books.trim(day, numbers.of(policy.cap.limit), policy.cap.loses, Cause.cap)

    return books.journal()


def apply(event, policy, numbers, books):
    match event.action:
        case Action.new_year if policy.carryover is not None:
            limit = numbers.of(policy.carryover)
            books.trim(event.date, limit, CapLoss.soonest_expiring, Cause.carryover)
        case Action.allow(hours, counting):
            books.allow(event.date, numbers.of(hours), counting)
        case Action.foresee(periods):
            books.allow(event.date, sum(map(numbers.installment, periods)), Counting.at_a_time)
        case Action.payday(period, expires, lowers_limit):
            installment = numbers.installment(period)
            books.earn(event.date, installment, expires)
            if lowers_limit:
                books.lower_limit(event.date, installment)
        case Action.award(hours, expires):
            books.earn(event.date, numbers.of(hours), expires, is_award=True)
        case Action.absence(hours):
            books.repay(event.date)
            books.spend(event.date, numbers.of(hours))


def fraction(number):
    return Fraction(number.numerator, number.denominator)


class ExactNumbers:
    def __init__(self, policy):
        self.full_time = fraction(policy.full_time)

    def of(self, number):
        return fraction(number)

    def installment(self, period):
        return sum(
            Fraction((stint.end - stint.start).days, period.days)
            * (fraction(stint.weekly) / self.full_time)
            * (fraction(stint.yearly) / period.per_year)
            for stint in period.stints
        )


class PayrollNumbers:
    def __init__(self, policy):
        self.exact = ExactNumbers(policy)
        self.step = fraction(policy.payroll.step)
        self.rounding = DECIMAL_ROUNDING[policy.payroll.rounding]

    def of(self, number):
        """Converts a fraction, which is exact for any figure that was written as a decimal.

        Any other is cut short by ROUND_05UP, which never lands on a whole or a half, and so
        doesn't change the result of rounding it again.
        """
        digits = number.numerator.bit_length() + number.denominator.bit_length() + 2
        context = decimal.Context(prec=digits, rounding=decimal.ROUND_05UP)
        return context.divide(Decimal(number.numerator), Decimal(number.denominator))

    def installment(self, period):
        steps = self.of(self.exact.installment(period) / self.step)
        return steps.to_integral_value(self.rounding) * self.of(self.step)


@dataclass(order=True)
class Grant:
    """Grants sort in the order that they're spent: by expiry, and then oldest first."""

    expires: date
    index: int
    remaining: Fraction | Decimal = field(compare=False)
    granted: date = field(compare=False)
    is_award: bool = field(compare=False)


class Books:
    def __init__(self):
        self.grants = []
        self.by_expiry = []  # A heap, which may still hold grants that are used up.
        self.held = 0  # What the grants hold. The balance is this, less what's owed.
        self.owed = 0
        self.limit = 0  # On advances.
        self.counting = Counting.at_a_time
        self.advanced = 0  # Since the limit was set.
        self.records = []

    def earn(self, day, amount, expires, is_award=False):
        if amount == 0:
            return
        grant = Grant(expires or date.max, len(self.grants), amount, day, is_award)
        self.grants.append(grant)
        heapq.heappush(self.by_expiry, grant)
        self.held += amount
        self.record(day, Movement.earn, amount, expires=expires)

    def spend(self, day, wanted):
        covered = min(wanted, self.held)
        self.draw(day, covered, self.soonest_first(), Movement.spend)
        if covered < wanted:
            self.advance(day, wanted - covered)

    def allow(self, day, limit, counting):
        self.limit, self.counting, self.advanced = limit, counting, 0
        self.record(day, Movement.allow, limit, counting=counting)

    def lower_limit(self, day, amount):
        self.allow(day, self.limit - amount, self.counting)

    def advance(self, day, wanted):
        used = self.owed if self.counting == Counting.at_a_time else self.advanced
        covered = min(wanted, max(self.limit - used, 0))
        if covered > 0:
            self.owed += covered
            self.advanced += covered
            self.record(day, Movement.advance, covered)
        if covered < wanted:
            self.record(day, Movement.refuse, wanted - covered)

    def repay(self, day):
        if self.owed > 0:
            amount = min(self.owed, self.held)
            self.draw(day, amount, self.soonest_first(), Movement.repay)
            self.owed -= amount

    def expire(self, day):
        for grant in self.soonest_first():
            if grant.expires > day:
                break
            self.draw(grant.expires, grant.remaining, [grant], Movement.forfeit, cause=Cause.deadline)

    def trim(self, day, limit, loses, cause):
        if self.held > limit:
            grants = self.newest_first() if loses == CapLoss.newest else self.soonest_first()
            self.draw(day, self.held - limit, grants, Movement.forfeit, cause=cause)

    def newest_first(self):
        """One date's awards are equally new, and newer than its installment.

        Among them, this yields what expires soonest first, and then the later line's.
        """
        by_age = groupby(reversed(self.grants), lambda grant: (grant.granted, grant.is_award))
        for _, equally_new in by_age:
            yield from sorted(equally_new, key=lambda grant: grant.expires)

    def soonest_first(self):
        """Yields the grant that expires soonest, until the caller has used it up."""
        while self.by_expiry:
            if self.by_expiry[0].remaining > 0:
                yield self.by_expiry[0]
            else:
                heapq.heappop(self.by_expiry)

    def draw(self, day, amount, grants, movement, **details):
        for grant in grants:
            if amount == 0:
                break
            part = min(amount, grant.remaining)
            if part > 0:
                grant.remaining -= part
                self.held -= part
                amount -= part
                self.record(day, movement, part, grant=grant.index, **details)

    def record(self, day, movement, amount, **details):
        self.records.append((day, movement, Fraction(amount), details))

    def journal(self):
        denominator = math.lcm(*{amount.denominator for _, _, amount, _ in self.records})
        entries = [
            Entry(day, movement(amount=int(amount * denominator), **details))
            for day, movement, amount, details in self.records
        ]
        return Journal(denominator, entries)
