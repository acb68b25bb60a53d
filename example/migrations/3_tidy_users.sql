ALTER TABLE users RENAME COLUMN nickname TO display_name;
ALTER TABLE users ALTER COLUMN display_name TYPE varchar(40);
ALTER TABLE users ADD COLUMN country text NOT NULL;
UPDATE users SET email = lower(email);
