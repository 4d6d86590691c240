# Repair kits from short sketches

An HTTP installer store that works out which of a customer's files are wrong from a short sketch,
and serves only the replacements.
