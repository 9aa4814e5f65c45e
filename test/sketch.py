# Places and times for the scripts beside this file.
import math
import time
from datetime import datetime, timezone

DAY = 24 * 3600

# It's on the hour, and long enough ago for the longest storm to have ended.
STORM_START = int(time.time()) // 3600 * 3600 - 32 * DAY


def at(x, y):
    """The position that's x meters east and y meters north of one place in Minnesota."""
    lon = -93 + x / 111_195 / math.cos(math.radians(45))
    return {"lat": round(45 + y / 111_195, 7), "lon": round(lon, 7)}


def moment(seconds):
    return datetime.fromtimestamp(STORM_START + seconds, timezone.utc).isoformat()
