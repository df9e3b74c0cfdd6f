# Guild Members in Good Standing

An HTTP service on Postgres that works out a guild's unbroken standing from dues, grace periods and
waivers, and fixes who may vote or hold office at each meeting.
