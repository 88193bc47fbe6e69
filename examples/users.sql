--
-- PostgreSQL database dump
--

CREATE TABLE public.users (id integer NOT NULL, email text, country text, joined date);

ALTER TABLE ONLY public.users ADD CONSTRAINT users_pkey PRIMARY KEY (id);
CREATE UNIQUE INDEX by_email ON public.users USING btree (lower(email));
CREATE INDEX by_country ON public.users USING btree (country);
CREATE INDEX country_joined ON public.users USING btree (country, joined);

--
-- PostgreSQL database dump complete
--
