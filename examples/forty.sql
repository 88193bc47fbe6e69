-- Forty indexes on the table that make_orders.py prints.

-- Nobody can work without these.
CREATE UNIQUE INDEX by_id ON orders (id) PRIORITY 100;
CREATE INDEX customer_history ON orders (customer, day DESC) INCLUDE (cents, status) PRIORITY 100;

-- The warehouses and the help desk.
CREATE INDEX by_customer ON orders (customer) PRIORITY 10;
CREATE INDEX customer_status ON orders (customer, status) PRIORITY 10;
CREATE INDEX email_day ON orders (email, day) PRIORITY 10;
CREATE INDEX by_email ON orders (email) PRIORITY 10;
CREATE INDEX status_day ON orders (status, day) INCLUDE (warehouse, cents) PRIORITY 10;
CREATE INDEX open_by_day ON orders (day) WHERE status = 'open' PRIORITY 10;
CREATE INDEX to_pick ON orders (warehouse, day) INCLUDE (status)
  WHERE status IN ('open', 'paid') PRIORITY 10;
CREATE INDEX paid_to_pick ON orders (warehouse, day) WHERE status = 'paid' PRIORITY 10;

-- Reports.
CREATE INDEX by_status ON orders (status);
CREATE INDEX status_warehouse ON orders (status, warehouse);
CREATE INDEX status_cents ON orders (status, cents DESC);
CREATE INDEX returns ON orders (day) INCLUDE (cents) WHERE status = 'returned';
CREATE INDEX customer_cents ON orders (customer, cents DESC);
CREATE INDEX customer_product ON orders (customer, product) INCLUDE (quantity);
CREATE INDEX product_day ON orders (product, day) INCLUDE (quantity, cents);
CREATE INDEX by_product ON orders (product);
CREATE INDEX product_cents ON orders (product, cents);
CREATE INDEX product_quantity ON orders (product, quantity DESC);
CREATE INDEX bulk_orders ON orders (product, day) WHERE quantity >= 8;
CREATE INDEX warehouse_product_day ON orders (warehouse, product, day);
CREATE INDEX warehouse_product ON orders (warehouse, product);
CREATE INDEX warehouse_day ON orders (warehouse, day);
CREATE INDEX by_warehouse ON orders (warehouse);
CREATE INDEX country_day_cents ON orders (country, day, cents);
CREATE INDEX country_day ON orders (country, day);
CREATE INDEX by_country ON orders (country);
CREATE INDEX us_days ON orders (day, cents) WHERE country = 'US';
CREATE INDEX day_cents ON orders (day, cents);
CREATE INDEX by_day ON orders (day);
CREATE INDEX recent_days ON orders (day DESC) WHERE day >= '2026-01-01';
CREATE INDEX by_cents ON orders (cents);
CREATE INDEX large_orders ON orders (cents DESC) INCLUDE (customer) WHERE cents > 90000;
CREATE INDEX largest_orders ON orders (customer) WHERE cents > 99000;
CREATE INDEX refunds ON orders (cents) WHERE cents < 0;
CREATE INDEX coupon_day ON orders (coupon, day) WHERE coupon IS NOT NULL;
CREATE INDEX by_coupon ON orders (coupon) WHERE coupon IS NOT NULL;
CREATE UNIQUE INDEX id_customer ON orders (id, customer);
CREATE INDEX by_note ON orders (note);
