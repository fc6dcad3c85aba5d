# Internet Cafe Time

An HTTP service that runs down the prepaid computer time of an internet cafe's customers.
