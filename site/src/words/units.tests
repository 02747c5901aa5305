expect Units.imperial.height(183) == "6'0\"" and Units.imperial.short(20) == "8\""
expect Units.metric.distance(360) == "3.6 m" and Units.imperial.distance(360) == "11'10\""
