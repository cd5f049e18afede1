# Survey Fieldwork Acceptance

An HTTP service on Postgres that fills interview quotas from contractors' batches, and uses spot checks to decide what is accepted, paid for or reopened.
