"""What the scripts share for checking a result and its cost."""
import timeit

from calling import MINUTES, TRAVEL


def best_window(reports):
    totals = []
    for start in range(MINUTES):
        largest = {}
        for post, minute, birds in reports:
            if start <= minute < start + TRAVEL:
                largest[post] = max(birds, largest.get(post, 0))
        totals.append(sum(largest.values()))
    start = totals.index(max(totals))
    return start, min(start + TRAVEL, MINUTES) - 1, max(totals)


def least_seconds(client, export, count_id):
    return min(timeit.repeat(lambda: client.call(export, id=count_id), number=1, repeat=9))
