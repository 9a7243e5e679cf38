# vehicle  mechanic
TRUCK-12   ann@example.com
TRUCK-15   bo@example.com
