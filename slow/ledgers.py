"""Prints years of monthly ledger listings, as a load to time the program on.

usage: python3 slow/ledgers.py ENTRIES [VARIANT...] > report.txt

10000000 entries make about 1.4 GB. The variants are:
  balances  accounts have opening, running and closing balances, in a column titled BALANCE
  crlf      lines end in CR LF
  subtitle  every page has the same short line under its heading
  wide      credits end in column 132, and not in 120
  unfed     there are no form feeds
  unkeyed   entries have no date or voucher

Standard error gets the number of entries and of misprinted totals, and the sum of all the amounts.
"""
import itertools
import random
import sys

PAGE_LENGTH = 60
MONTHS = "JANUARY FEBRUARY MARCH APRIL MAY JUNE JULY AUGUST SEPTEMBER OCTOBER NOVEMBER DECEMBER".split()
STATIONS = "BLÅSJØ,UPPER DAM,LOWER FALLS,TØMMERÅS,WEIR,NORTH FORK,GRANITE CREEK,LONG LAKE".split(",")
ACCOUNTS = "Turbine maintenance,Dam and waterways,Power sales,Wages,Grid fees,Insurance".split(",")
WORDS = """guide vane bearings seals oil filter for unit 2 trash rack cleaning divers inspection of the
intake gate freight, spare parts overhaul runner blades transformer switchgear cable repair on road
hire crane invoice 12.5 mm pipe valve governor generator cooling water pump and with to Blåsjø""".split()

entry_count, variants = int(sys.argv[1]), sys.argv[2:]
rng = random.Random(1994)
line_ending = "\r\n" if "crlf" in variants else "\n"
width = 70 if "wide" in variants else 58  # of the description's column


def money(cents):
    return f"{cents // 100:,}.{cents % 100:02}"


def row(date, voucher, text, debit, credit, balance=""):
    line = f"{date:<10}{voucher:<12}{text:<{width}}{debit:>20}{credit:>20}"
    return (f"{line}{balance:>20}" if "balances" in variants else line).rstrip()


def signed(cents):
    return "-" * (cents < 0) + money(abs(cents))


def total_row(label, sums):
    return row("", "", label, money(sums[0]), money(sums[1]))


def description():
    return " ".join(rng.choices(WORDS, k=rng.randint(2, 8)))[: width - 4].strip().capitalize()


class Printer:
    def __init__(self):
        self.page, self.lines = 0, []
        self.entries = self.misprints = self.sum = self.balance = 0
        self.descriptions = [description() for _ in range(50_000)]

    def start_page(self):
        self.page += 1
        self.lines = [f"{'FJELLVANN KRAFT':<56}{'GENERAL LEDGER':<64}PAGE {self.page:>7}"]
        if "subtitle" in variants:
            self.lines.append("OPERATING ACCOUNTS")
        self.lines += [self.month, "", row("DATE", "VOUCHER", "DESCRIPTION", "DEBIT", "CREDIT", "BALANCE")]
        self.lines.append(row("-" * 8, "-" * 10, "-" * (width - 2), *["-" * 18] * 3))

    def end_page(self):
        feed = "" if "unfed" in variants else "\f"
        sys.stdout.buffer.write((line_ending.join(self.lines) + line_ending + feed).encode())

    def print(self, line):
        if len(self.lines) == PAGE_LENGTH - 1:
            self.lines.append(total_row("Carried forward", self.month_sums))
            self.end_page()
            self.start_page()
            self.lines.append(total_row("Brought forward", self.month_sums))
        self.lines.append(line)

    def print_total(self, label, sums):
        is_wrong = rng.random() < 2000 / entry_count
        self.misprints += is_wrong
        self.print(total_row(label, [sums[0] + 900 * is_wrong, sums[1]]))

    def print_balance(self, label):
        if "balances" in variants:
            self.print(row("", "", label, "", "", signed(self.balance)))

    def print_entry(self, date, all_sums):
        self.entries += 1
        cents, side = rng.randrange(1, 10 ** rng.randint(3, 8)), int(rng.random() < 0.4)
        keys = ("", "") if "unkeyed" in variants else (date, f"V-{self.entries}")
        amounts = ("", money(cents)) if side else (money(cents), "")
        self.balance += -cents if side else cents
        self.print(row(*keys, rng.choice(self.descriptions), *amounts, signed(self.balance)))
        self.sum += cents
        for sums in all_sums:
            sums[side] += cents
        if rng.random() < 0.2:
            self.print(row("", "", rng.choice(self.descriptions).lower(), "", ""))

    def print_month(self, year, month):
        self.month, self.month_sums = f"{MONTHS[month]} {year}", [0, 0]
        self.start_page()
        for station in STATIONS:
            station_sums = [0, 0]
            self.print(f"  STATION: {station}")
            for number in range(4000, 6000, 10):
                if self.entries == entry_count:
                    break
                account_sums = [0, 0]
                self.print(f"    {number} {rng.choice(ACCOUNTS)}")
                self.balance = 100 * number
                self.print_balance("Opening balance")
                for _ in range(min(rng.randint(1, 100), entry_count - self.entries)):
                    date = f"{rng.randint(1, 28):02}/{month + 1:02}/{year % 100:02}"
                    self.print_entry(date, [account_sums, station_sums, self.month_sums])
                self.print(row("", "", "", "-" * 18, "-" * 18))
                self.print_total(f"Total account {number}", account_sums)
                self.print_balance(f"Ending balance as of 28 {self.month}")
                self.print("")
            self.print_total("Station total", station_sums)
        self.print_total(f"Total for {self.month}", self.month_sums)
        self.end_page()


printer = Printer()
for year, month in itertools.product(range(1984, 9999), range(12)):
    if printer.entries == entry_count:
        break
    printer.print_month(year, month)
print(printer.entries, printer.misprints, printer.sum, file=sys.stderr)
