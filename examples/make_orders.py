"""Prints a made-up table of orders as CSV. Usage: python3 make_orders.py ROW_COUNT"""
import random
import sys

INT_COLUMNS = "id,customer,product,quantity,cents,warehouse"
STATUSES = ["open", "paid", "shipped", "shipped", "shipped", "shipped", "returned"]
COUNTRIES = ["BR", "CA", "DE", "ES", "FR", "GB", "IN", "JP", "NG", "US"]


def lines(row_count):
    rng = random.Random(1)
    yield "id,customer,product,quantity,cents,warehouse,status,country,day,email,coupon,note\n"
    for row in range(row_count):
        customer = rng.randrange(row_count // 20 + 1)
        day = f"{rng.randrange(2019, 2027)}-{rng.randrange(1, 13):02}-{rng.randrange(1, 29):02}"
        coupon = f"SAVE{rng.randrange(500)}" if rng.random() < 0.1 else ""
        yield (
            f"{row * 7919 % 1_000_000_007},{customer},{rng.randrange(5000)},{rng.randrange(1, 10)},"
            f"{rng.randrange(-2000, 100_000)},{rng.randrange(40)},{rng.choice(STATUSES)},"
            f"{COUNTRIES[customer % 10]},{day},customer.{customer}@example.com,{coupon},"
            f"Leave the parcel at the side door and quote {rng.getrandbits(64):x}\n"
        )


if __name__ == "__main__":
    sys.stdout.writelines(lines(int(sys.argv[1])))
