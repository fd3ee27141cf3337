# Changing the Lead Institution

An HTTP service on Postgres for grants offices. It turns a partner in a joint research proposal
into the lead, and rebuilds the subcontracts, overhead and commitment letters around it.
