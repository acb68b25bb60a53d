CREATE TABLE coupons (id bigserial PRIMARY KEY, code text NOT NULL);
CREATE UNIQUE INDEX coupons_by_code ON coupons (lower(code));

ALTER TABLE orders ADD COLUMN coupon_id bigint REFERENCES coupons;
CREATE INDEX orders_by_coupon ON orders (coupon_id);
