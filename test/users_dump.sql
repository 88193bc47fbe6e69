-- PostgreSQL database dump
\restrict Zx81
SET standard_conforming_strings = on;
CREATE FUNCTION public.f() RETURNS void LANGUAGE plpgsql AS $_$
BEGIN PERFORM 1;
CREATE INDEX ghost ON public.users USING btree (id);
END $_$;
COMMENT ON TABLE public.users IS 'it''s;
CREATE INDEX ghost2 ON users (id);';
COPY public.users (id, email) FROM stdin;
1	O'Brien; CREATE INDEX ghost3 ON users (id);
\.

ALTER TABLE ONLY public.users
    ADD CONSTRAINT users_pkey PRIMARY KEY (id);
ALTER TABLE ONLY audit.users
    ADD CONSTRAINT users_pkey PRIMARY KEY (id);
CREATE INDEX review ON public.users USING btree (cents DESC) WITH (fillfactor='70') WHERE ((cents < '-100'::integer) OR ((coupon IS NULL) AND ((status)::text <> ALL ((ARRAY['done'::character varying, 'paid'::character varying])::text[]))));
CREATE INDEX trgm ON public.users USING gin (email public.gin_trgm_ops);
CREATE INDEX "By_Mail" ON public.users USING btree (lower((email)::text)) INCLUDE (email);
CREATE INDEX id_as_text ON public.users USING btree (((id)::text));
ALTER TABLE ONLY public.users
    ADD CONSTRAINT users_fkey FOREIGN KEY (coupon) REFERENCES public.coupons(code);
