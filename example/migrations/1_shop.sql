CREATE TABLE users (
  id bigserial PRIMARY KEY,
  email varchar(255) NOT NULL UNIQUE,
  nickname text
);

CREATE TABLE orders (
  id bigserial PRIMARY KEY,
  user_id bigint NOT NULL REFERENCES users,
  total numeric(12, 2) NOT NULL,
  placed_at timestamp with time zone NOT NULL DEFAULT now()
);
