# Book Series Arrival Watch

An HTTP service that mails library patrons when the next volume of a series they follow is
catalogued.
