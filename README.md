# Throttle Residency Mailer

An HTTP service that totals the time that test hosts spend throttled, and mails a host's owner when a budget is passed.
