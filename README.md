# Hotel Group Rate Review

An HTTP service that sends discounted group bookings for approval according to the ordinary stays
that they would displace.
