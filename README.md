# Shrimp Harvest Intake

An HTTP service that books pond harvests by projecting the queues at a processing plant, so that no
load waits too long on ice.
