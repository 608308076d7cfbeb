import logging

log = logging.getLogger("bank")


def charge_card(gateway, reference, last_digits):
    log.info("Charging the card that ends in {}".format(last_digits))
    try:
        gateway.send(reference)
    except TimeoutError as error:
        log.error("Gateway timed out on attempt %d: %s", 1, error)
        return
    log.info("Settled %s", reference)
