import ../samples { is_about }

expect is_about(peak_radius(4.0), 4.0) and is_about(level(4.0, 4.0), 1.0)
expect peak_radius(3.46) is none
