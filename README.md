# Scenes Still Owed

An HTTP service, on Postgres, that matches a serial's daily shooting reports to its changing script, and shows what each episode still needs before it airs.
