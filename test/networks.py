"""The large networks that the scripts build, as requests."""
from harness import MAX_CELLS

MAX_DISTRICTS = 19  # That many of the usual size fit in the network, with their towers.
DISTRICT_SIZE = 500


def long_name(text):
    """Pads a name until it's as long as one can be."""
    return text.ljust(32, "_")


def town_site(i):
    return 150 * (i % 100), 150 * (i // 100)


def town():
    """Fills the network with a grid of c0, c1 and so on, in which most have four neighbors."""
    return ["ADD c{} {} {} 0 1 {}".format(i, *town_site(i), i % 504) for i in range(MAX_CELLS)]


def island_name(d, i):
    return long_name(f"island{d}-{i}")


def tower_name(d):
    return long_name(f"tower{d}")


def district(d, size=DISTRICT_SIZE):
    """A district's cells are islands: they share one identity, and none has a neighbor."""
    sites = [f"{50_000 * d + i % 23 * 250} {i // 23 * 250}" for i in range(size)]
    return [f"ADD {island_name(d, i)} {site} 0 1 7" for i, site in enumerate(sites)]


def districts(count=MAX_DISTRICTS, size=DISTRICT_SIZE):
    return [add for d in range(count) for add in district(d, size)]


def tower(d, channel=1):
    """It reaches all of its district, so on their channel it makes all of those cells clash."""
    return f"ADD {tower_name(d)} {50_000 * d + 2875} 2625 60 {channel}"


def towers(count=MAX_DISTRICTS):
    return [tower(d) for d in range(count)]


def names_in(adds):
    return [add.split()[1] for add in adds]
