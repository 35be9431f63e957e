# Absent Berth Sublet Desk

An HTTP service where a marina's berth holders release the nights that they're away, and visiting
skippers book a berth that fits their boat.
