// Finds the long gaps in a trip's times, which are likelier to be slips than slow running.
